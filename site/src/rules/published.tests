import codec
import sha256
import ./chart { Chart }
import ./wedding { Wedding, season_length }

// All that a player can tell about a realm. The order in which its land is listed is left out.
fn description(chart: Chart) -> Text {
  land = chart.land.map(tile => (tile.q, tile.r)).sorted().map(((q, r)) => "{q},{r}")
  marks = chart.landmarks.map(mark => "{mark.kind.name} {mark.tile.q},{mark.tile.r}")
  "{land.join(" ")}; {marks.join(" ")}; {chart.allowance}\n"
}

fn fingerprint(season: Int) -> Text {
  var descriptions = ""
  for i in 1..=season_length {
    wedding = Wedding(Number((season - 1) * season_length + i))
    descriptions += description(wedding.home) + description(wedding.visitor)
  }

  codec.hex(sha256.sha256(descriptions)[..4])
}

// One for each season, taken from the weddings as they were first published.
const fingerprints = """
  5fe8aa43 1633ff68 6e18fd7c ec5f6c0a 26bff4a9 8233df85 11aaf70b cbbae02e f51bbd91 c1688ffe
  28a023fd d39c6979 5652a7e0 dc9c78c3 117f96c4 c482e22e 31e8f188 12568feb 3922c632 43d63e39
  c38ce585 a1d55803 8fbb6798 2a619d45 012fada7 54e5ed5a 6a233bfe 3a0d150e cd72d8f9 1b178935
  f8b33c3d ca1c0bb5 ad98e903 a55ba57b 4cb07352 9cc6aecf 73d85758 f0576dfd d6cc2d8c 3393707f
  814de1f1 12885041 a07db59a b11e925f c85ad7c7 5ba8f389 38a2ee69 df1c977f 89e26f6e f9cd17f6
  5ad7bf9b af37ccfd bf7c1df0 835d32b3 2c92ae2b fe40f8a9 2eb082de a2862017 2efc4cb5 eaae4f0d
  427bfc40 2c87b02e 19a39895 b0fa5442 f4800366 57a26825 9fb7fef8 e0f4c8e1 6a2eb8f7 aaaabf65
  79e60372 821c1cbf 83a7a53c ddb6d80f a7ceaac7 98b1f6fc ed5b90a6 dd4719f7 8620909b f2b8e91f
  695265d5 7f79735a 48f90063 a28d7709 a0525f92 bd7c8dca b50e2d45 26f6f393 281e7a10 ce0fc616
  646bd9fc fbaaade5 e37d218b 24f6211c 501a07e3 fcc24b59 d7f5f788 af75bfa7 884f7d17 339d187d
  """

// People have saved and shared weddings by number. If this fails, mend the code, since new
// fingerprints would spoil their albums and links.
test "every wedding keeps its land, its landmarks and its allowances" {
  set_time_limit(120s)
  season = each(1..=last_number / season_length)
  expect fingerprint(season) == fingerprints.words().list()[season - 1]
}
