import ./stories { is_by_newcomer, told_through, whistle_for }

test "a bird who comes in winter tries the mound's last truck exactly, and nobody copies that" (
  seed: u32,
  tune: u32?,
) {
  tellings =
    told_through(60, seed: seed, whistled: tune.map(number => whistle_for(number))).tellings
  tries = tellings.filter(is_by_newcomer)
  expect tries.map(told => (told.day, told.retelling?.bird else -1))
    == [(10, 2), (22, 4), (34, 6), (46, 8), (58, 10)]
  for told in tries {
    Retelling { bird, parent, loan } = told.retelling else panic("nobody sang it")
    last_on_mound = tellings.find_last_where(sung => {
      sung.day == told.day and sung.song.sound == :truck and sung.retelling?.bird == bird - 1
    })

    expect last_on_mound == parent and told.song == tellings[parent].song and loan is none
  }

  for told in tellings.filter_map(telling => telling.retelling) {
    expect not is_by_newcomer(tellings[told.parent])
  }
}
