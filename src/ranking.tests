import ./fixtures { wanted_of }

// Each folder has a file of the asset's name.
fn closest_folders(folder: Str, others: [Str]) -> List<Text> {
  path = "{folder}/a.x"
  wanted = wanted_of(path, ["/", "//", "q:/"])
  offers = wanted.offers_in(others.map(other => "{other}/a.x").join("\n"))
  ranking = Ranking.of(offers.map(offer => offer.candidate))
  ranking.closest(trail_of(path)).map(it => it.candidate.path.cut_last('/').0.utf8_lossy())
}

test closest_folders {
  "/oak/tex", []                                       => []
  "/oak/tex", ["/lib"]                                 => ["/lib"]
  "/oak/tex", ["/b", "/a"]                             => ["/a", "/b"]
  "/oak/tex", ["/ash/tex", "/lib/Oak/TEX", "/oak/old"] => ["/lib/Oak/TEX"]
  "/oak/tex", ["/oak/old", "/ash/tex", "/tex"]         => ["/tex", "/ash/tex"]
  "/oak/tex", ["/oak/tex-2", "/oak/tex2", "/oak/te", "/x/tex"] => ["/x/tex"]
  "/tex", ["/a/tex", "/Tex"]                           => ["/Tex", "/a/tex"]
  "q:/tex", ["/q:/tex", "/tex"]                        => ["/tex", "/q:/tex"]
  `\\nas\lib`, ["/mnt/nas/lib", "/mnt/lib"]            => ["/mnt/nas/lib"]
  `/oak\tex`, [`q:\oak\tex`, `/lib/oak\tex`]           => [`/lib/oak\tex`]
}
