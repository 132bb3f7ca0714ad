// The entries that the first demos saved in one full run of the payer. Never change them.
import server/wal
import /tests/helpers { from_hex }

const session = "82b4164b7e01509d937dbe83b993994cb2fb0f9ce992bb"
const origin = "8330432073a88f828c13766b508d500c61152cb6b8fbfce7ad6bd54aea"

// The session's opening, and then each deposit's start and finish.
const payer_entries: List<Text> = [
  "c110a1{session}",
  "c2b2ae82c7db43f90100{origin}01c2c7db0181cc3905{session}",
  "c2b2ae82c7db43f90105{origin}02c142db82c090f8bb0101{session}",
  "c2b2ae82c7db43f90205{origin}03c2c7db0281cc3905{session}",
  "c2b2ae82c7db43f9020a{origin}04c142db82c090f8bb0202{session}",
  "c2b2ae82c7db43f9030a{origin}05c2c7db0381cc3914{session}",
  "c2b2ae82c7db43f903181e{origin}06c142db82c090f8bb0303{session}",
  "c2b2ae82c7db43f904181e{origin}07c2c7db0481cc391846{session}",
  "c2b2ae82c7db43f9041864{origin}08c142db82c090f8bb0404{session}",
]

// The session's opening, and then each deposit's result.
const bank_entries: List<Text> = [
  "82fc01710ac110a1{session}00",
  "82fc01710ac26675826c41d85d0182a88f2bd3{session}0182b43ff9ac055820"
    + "19c6f80fce2c2e14f33749a522a64d39ed2c3f076fd411f4e4c0c2d7acfe207f05",
  "82fc01710ac26675826c41d85d0282a88f2bd3{session}0282b43ff9ac0a5820"
    + "19c6f80fce2c2e14f33749a522a64d39ed2c3f076fd411f4e4c0c2d7acfe207f0a",
  "82fc01710ac26675826c41d85d0382a88f2bd3{session}0382b43ff9ac181e5820"
    + "b75b9ae62a3039c46fad4006b2fb59564a230164c9b06fdfac04fb0228b80452181e",
  "82fc01710ac26675826c41d85d0482a88f2bd3{session}0482b43ff9ac18645820"
    + "734e8fee0a653e3dc63c21adcc67976b0046a5967545a26ee9e44b4a6c85b8aa1864",
]

// Leaves the folder "data" with just that many of each log's first entries.
pub fn write_first_logs(payer_count: Size, bank_count: Size) {
  write_log("payer", payer_entries[..payer_count])
  write_log("bank", bank_entries[..bank_count])
}

fn write_log(name: Str, entries: [Text]) {
  var log = wal.open_blocking("data/{name}", name, _ => false)
  for hex in entries { log.append(from_hex(hex)) }
  wal.ended(log)
}
