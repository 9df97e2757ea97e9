// Saving and restoring, with older saves and damaged ones.

import codec

// Along the street, one square is being reviewed, one is being traced, one waits and one is split.
fn busy_project() -> Dispatcher {
  var flood = project(street[..4])
  flood.set_priorities([PriorityArea { tile: street[0], urgency: 3 }])
  _ = flood.set_features(street[3], 500)
  _ = flood.does(nia, :trace, street[0], :traced)
  _ = flood.gets(eva, :review, street[0])
  _ = flood.gets(ned, :trace, street[1])
  flood
}

fn Dispatcher.saved(self) -> Saved {
  bytes.try_decode<Saved>(@save()) else panic("it was just saved")
}

fn restore_hex(lines: Str) -> Dispatcher {
  Dispatcher.restore(codec.from_hex(lines.replace("\n", "")) else panic("it's hex"))
}

test "a saved project comes back as it was" {
  flood = busy_project()
  expect Dispatcher.restore(flood.save()) == flood
}

const first_release_save = """
  87f1060e13822e2c2fc3534bbaf4e86483a03d8badf8b20a00008577120c4bba4ca255c9dfc00c4142010200010183a0
  3d8badf8b20a01008577120c4bba4ca255c9dfc042db4101000001830c3b895867f91c004827ad011418c8680184d861
  8a9199cbb3fcc05132181e6018630284d8618a9199cbb3fcc05132006018630384d8618a9199cbb3fcc0d59d00601863
  0484d8618a9199cbb3fcc0d59d00601863606283a03d8badf8b20a000084b416247c26a604fb04c093f4021c004827ad
  01a203a03d8badf8b20a00000a010004
  """

test "a save from the first release is still read" {
  var flood = project(street[..2])
  for x in 0..2 { _ = flood.does(nia, :trace, street[x], :traced) }
  _ = flood.does(eva, :review, street[0], :rejected)
  _ = flood.gets(ned, :trace, street[0])

  // That release didn't record who rejected a square, or recall the tracer's other work.
  var known = flood.saved()
  known.squares[checked_tile(street[0])].rejected_by = none
  known.squares[checked_tile(street[1])].stage = :finished
  expect restore_hex(first_release_save) == Dispatcher.restore(bytes.encode(known))
}

// Eva has rejected street[0], and the north-west quarter of street[1] has lost its imagery.
const save_without_rejecters_or_lost_ground = """
  87f1060e13822e2c2fc3534bbaf4e86483a03d8badf8b20a00008577120c4bba4ca255c9dfc0fc8b410100010183a03d
  8badf8b20a01008577120c4bba4ca255c9dfc0b97f400000e0830c3b895867f91c004827ad011418c8680184d8618a91
  99cbb3fcc05132181e6018630284d8618a9199cbb3fcc05132006018630384d8618a9199cbb3fcc0d59d006018630484
  d8618a9199cbb3fcc0d59d006018636060a203a03d8badf8b20a00000a010002
  """

test "anyone may repair a square that was rejected in an older save" {
  var flood = restore_hex(save_without_rejecters_or_lost_ground)
  expect flood.does(each(nia, eva), :trace, street[0], :traced) == :to_review
}

test "a square that's set aside in an older save lacks pictures everywhere" {
  var flood = restore_hex(save_without_rejecters_or_lost_ground)
  for quarter in quarters_of(street[1]) {
    expect flood.stages() == [:to_trace, :no_imagery]
    flood.regain_imagery(quarter)
  }

  expect flood.stages() == [:to_trace, :to_trace]
}

// This is approved_valley(), as the release before approvers saved it.
const save_without_approvers = """
  87f1060e13822e2c2fc3534bbaf4e86883a03d8badf8b2100808877712c7160c4bba4ca2550f91c9dfc042dbe0410100
  0081dca1600183a03d8badf8b2100a08877712c7160c4bba4ca2550f91c9dfc042dbe04101000081dca1600183a03d8b
  adf8b2100c08877712c7160c4bba4ca2550f91c9dfc042dbe04101000081dca1600183a03d8badf8b2100e08877712c7
  160c4bba4ca2550f91c9dfc0fc8be040000081dca160e0830c3b895867f91c004827ad011418c8680184d8618a9199cb
  b3fcc051320060184a0284d8618a9199cbb3fcc05132006018630384d8618a9199cbb3fcc0d59d006018630484d8618a
  9199cbb3fcc0d59d006018636060a403a03d8badf8b2100808100a08100c08100e0804
  """

test "an older save's finished squares have their tracers, and no approver" {
  var flood = restore_hex(save_without_approvers)
  expect flood.tracers() == [nia, nia, nia, none]
  expect flood.approvers() == [none, none, none, none]
  expect flood.progress() == Progress { total: 1073741824, finished: 805306368 }
  expect flood.recall_work(eva) == [] and flood.recall_work(nia) == [town, farm, mill]
}

// As the release that kept lost ground in a list saved it. street[0] lacks all but 12/1/1, and
// street[1] lost its quarters one by one, out of order.
const save_with_listed_ground = """
  87f1060e13822e2c2fc3534bbaf4e86483a03d8badf8b20a0000897712c7160c4bba4ca25505830f911dc3c9dfc0b97f
  e04000004081dca1a603a03d8badf8b20c00000c01000c00010b01000b00010b0101e0e083a03d8badf8b20a01008977
  12c7160c4bba4ca25505830f911dc3c9dfc0b97fe04000004081dca1a403a03d8badf8b20b03010b02000b02010b0300
  e0e0830c3b895867f91c004827ad011418c8680184d8618a9199cbb3fcc05132006018630284d8618a9199cbb3fcc051
  32006018630384d8618a9199cbb3fcc0d59d006018630484d8618a9199cbb3fcc0d59d006018636060a203a03d8badf8
  b20a00000a010000
  """

test "an older save lacks just the pictures that it listed" {
  var flood = project(street[..2])
  for x in 0..2 { flood.lose_imagery(street[x]) }
  flood.regain_imagery(address(12, 1, 1))
  expect restore_hex(save_with_listed_ground) == flood
}

test "a save that's cut short is refused" {
  saved = busy_project().save()
  for size in 0..saved.size { expect Dispatcher.restore(saved[..size]) fails :damaged_save }
}

type Damage =
  | bad_settings
  | hole
  | overlap
  | outside
  | shared_border
  | own_review
  | two_squares_held
  | finished_unapproved
  | finished_while_out
  | tracer_not_an_author
  | review_of_nobody
  | finished_by_nobody
  | repair_by_rejecter
  | rejected_but_not_owed_review
  | approved_but_unfinished
  | approved_by_author
  | review_by_barred
  | approved_by_barred
  | rejected_by_barred
  | lost_ground_not_set_aside
  | lost_ground_outside_square
  | left_crowded
  | lost_lease
  | lost_tracer
  | lost_holder
  | future_serial
  | last_possible_serial

test "a save that breaks a rule is refused" {
  var saved = busy_project().saved()
  tiles = street.map(square => checked_tile(square))
  match each(Damage.all) {
    :bad_settings => saved.settings.max_zoom = 31
    :hole => { saved.squares.swap_remove(tiles[3].quarters()[2]) }
    :overlap => saved.squares[tiles[3]] = Square {}
    :outside => saved.squares[tiles[4]] = Square {}
    :shared_border => {
      saved.squares[tiles[2]] = Square { stage: :tracing, authors: [eli] }
      saved.leases[tiles[2]] = Lease { ..saved.leases[tiles[1]], volunteer: eli }
    }
    :own_review => saved.leases[tiles[0]].volunteer = nia
    :two_squares_held => saved.leases[tiles[0]].volunteer = ned
    :finished_unapproved => saved.squares[tiles[2]] = Square {
      stage: :finished,
      is_owed_review: true,
    }
    :finished_while_out => saved.squares[tiles[1]].stage = :finished
    :tracer_not_an_author => saved.squares[tiles[0]].traced_by = eva
    :review_of_nobody => saved.squares[tiles[0]].traced_by = none
    :finished_by_nobody => saved.squares[tiles[2]].stage = :finished
    :repair_by_rejecter => {
      saved.squares[tiles[1]].rejected_by = ned
      saved.squares[tiles[1]].is_owed_review = true
    }
    :rejected_but_not_owed_review => saved.squares[tiles[2]].rejected_by = eva
    :approved_but_unfinished => saved.squares[tiles[2]].approved_by = eva
    :approved_by_author => saved.squares[tiles[2]] = Square {
      stage: :finished,
      authors: [eva],
      traced_by: eva,
      approved_by: eva,
    }
    :review_by_barred => saved.squares[tiles[0]].barred.push(eva)
    :approved_by_barred => saved.squares[tiles[2]] = Square {
      stage: :finished,
      authors: [nia],
      traced_by: nia,
      approved_by: eva,
      barred: [eva],
    }
    :rejected_by_barred => saved.squares[tiles[2]] = Square {
      is_owed_review: true,
      rejected_by: eva,
      barred: [eva],
    }
    :lost_ground_not_set_aside => saved.squares[tiles[2]].lost.add(tiles[2].quarters()[0])
    :lost_ground_outside_square => {
      saved.squares[tiles[2]].stage = :no_imagery
      saved.squares[tiles[2]].lost.add(tiles[4])
    }
    :left_crowded => saved.squares[tiles[2]].is_crowded = true
    :lost_lease => saved.leases.clear()
    :lost_tracer => { saved.volunteers.swap_remove(nia) }
    :lost_holder => { saved.volunteers.swap_remove(eva) }
    :future_serial => saved.last_serial -= 1
    :last_possible_serial => saved.last_serial = Int.max_value()
  }

  expect Dispatcher.restore(bytes.encode(saved)) fails :damaged_save
}
