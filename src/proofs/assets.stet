// How the packed records stand for a list of paths.
part of assets

spec fn SplitPath.entry(self) -> [u8] { leb128.encoding(@folder) + @rest + ['\n'] }

spec fn SplitPath.is_at(self, records: [u8], id: Int) -> Bool {
  not @rest.has('\n') and appears_at(records, @entry(), id)
}

spec fn Item.end(self) -> Int { @id + @path.entry().size }

// Where the record after the first `count` starts.
spec fn start_of(items: [Item], count: Int) -> Int { items.get(count - 1)?.end() else 0 }

// The records are the items', one after another.
spec fn are_packed(records: [u8], items: [Item]) -> Bool {
  records.size == start_of(items, items.size)
    and (every i, item in items {
      item.id == start_of(items, i) + first_use_size and item.path.is_at(records, item.id)
    })
    and every j in 0..items.size {
      every i in 0..j { items[i].end() + first_use_size <= items[j].id }
    }
}

proof fn entry_reads_back(path: SplitPath, records: [u8], id: Int) {
  require path.is_at(records, id)

  spec size = leb128.encoding(path.folder).size
  claim leb128.end(records[id..], 0) == size and leb128.first(records[id..]) == path.folder
  claim records[id + size..].cut('\n').0 == path.rest
}

// No entry starts with another.
proof fn entry_has_one_path(list: AssetList, id: Int, path: SplitPath) {
  require list.has_id(id), path.is_at(list.records, id)
  claim any item in list.items { item.id == id and item.path == path }

  entry_reads_back(path, list.records, id)
}

spec fn Assets.is_indexed(self) -> Bool {
  every id: Size {
    if @slots.holds(id) { @list.has_id(id) }
  }
}
