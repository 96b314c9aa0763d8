// Repairs, first without links, then with them, and then in drawn crowds.
import dcs { Code, Directory, Repair, Site }
import random
import ./helpers {
  change, directory_of, four_channels, low_codes, on, pairs_of, three_channels, usual_site,
  with_repeater, without_sites,
}
import ./plain { Channel }

test "an empty directory needs no repair" {
  var directory = Directory()
  expect directory.repair() == Repair { changes: [], stuck: [] }
}

test "a repair recodes the later channel of a pair, which can clear other pairs too" {
  var directory = four_channels()
  expect directory.repair() == Repair { changes: [change(1, :d047, :d025)], stuck: [] }
  expect pairs_of(directory).is_empty()

  directory.recode(2, :d244)
  expect pairs_of(directory) == [(1, 2)]
}

test "a repair doesn't take a later neighbor's code" {
  var directory = Directory.of([:d023, :d023, :d025])
  expect directory.repair() == Repair { changes: [change(1, :d023, :d026)], stuck: [] }
}

test "the 53rd channel at one site is stuck" {
  site: Site? = each(usual_site(), none)
  var directory = directory_of(List.filled(53, Channel { code: :d023, site }))
  repair = directory.repair()
  expect repair.changes.map(changed => changed.position) == List.filled_by(51, at => at + 1)
  expect repair.changes[..3].map(changed => changed.new_code) == [:d025, :d026, :d031]
  expect repair.stuck == [52]
  expect pairs_of(directory) == [(0, 52)]
  expect directory.repair() == Repair { changes: [], stuck: [52] }
}

test "a repair comes back to a channel when a later turn frees a code for it" {
  var directory = directory_of(
    [
      on(146_940, :d023),
      on(146_940, :d025, latitude: 39_200_000),
      on(146_940, :d023, latitude: 40_500_000),
    ]
      + low_codes[2..].map(code => on(146_940, code, latitude: 41_300_000))
      + [on(146_940, :d025)]
  )
  changes = [change(2, :d023, :d025), change(53, :d025, :d026)]
  expect directory.repair() == Repair { changes, stuck: [] }
  expect pairs_of(directory).is_empty()
}

test "a repair changes every other channel in a row of bands that overlap by half a hertz" {
  var directory = directory_of(List.filled_by(32, at => {
    site = usual_site(frequency: 146_940_000 + 12_500 * at, width: 12_500 + at % 2)
    Channel { code: :d023, site }
  }))

  expect pairs_of(directory) == List<(Size, Size)>.filled_by(31, at => (at, at + 1))

  changes = List.filled_by(16, at => change(2 * at + 1, :d023, :d025))
  expect directory.repair() == Repair { changes, stuck: [] }
  expect pairs_of(directory).is_empty()
}

test "a repair changes a channel's partner with it" {
  var linked = with_repeater(), unlinked = three_channels()
  expect linked.repair()
    == Repair { changes: [change(1, :d047, :d025), change(2, :d047, :d025)], stuck: [] }
  expect pairs_of(linked).is_empty()
  expect unlinked.repair() == Repair { changes: [change(1, :d047, :d025)], stuck: [] }
}

test "partners are both stuck when one's site has no code left" {
  var directory = directory_of(
    low_codes.map(code => on(146_940, code))
      + [on(146_940, :d023), on(146_340, :d023), on(146_340, :d023)]
  )
  directory.link(52, 54)
  expect directory.free_codes_for(each(52, 54)).is_empty()
  expect directory.repair() == Repair { changes: [], stuck: [52, 54] }
  expect pairs_of(directory) == [(0, 52), (53, 54)]
}

test "an earlier partner changes too, and the changes stay in rising order" {
  var directory = directory_of([
    on(146_340, :d114),
    on(147_000, :d023),
    on(147_000, :d047),
    on(146_940, :d114),
    on(146_940, :d114),
  ])
  directory.link(0, 4)
  changes = [change(0, :d114, :d023), change(2, :d047, :d025), change(4, :d114, :d023)]
  expect directory.repair() == Repair { changes, stuck: [] }
}

test "a stuck channel's partner keeps its code, and isn't stuck" {
  var directory = directory_of(List.filled(53, on(146_940, :d023)) + [on(146_340, :d023)])
  directory.link(52, 53)
  repair = directory.repair()
  expect repair.changes.map(changed => changed.position) == List.filled_by(51, at => at + 1)
  expect repair.stuck == [52]
  expect directory.codes[52..] == [:d023, :d023]
}

test "a repair passes over a code that would get the partner flagged" {
  var directory =
    directory_of([on(146_340, :d244), on(146_940, :d023), on(146_940, :d047), on(146_340, :d047)])
  directory.link(2, 3)
  expect directory.free_codes_for(2).first() == Code.d026
  expect directory.repair()
    == Repair { changes: [change(2, :d047, :d026), change(3, :d047, :d026)], stuck: [] }
  expect pairs_of(directory).is_empty()
}

// Returns 51 channels that don't clash, and leave only this code and its alias free.
fn crowd_without(spare: Code, kilohertz: Int) -> List<Channel> {
  low_codes.filter(code => not code.clashes_with(spare)).map(code => on(kilohertz, code))
}

test "a channel is stuck if each code that suits its site would get its partner flagged" {
  var directory = directory_of(
    crowd_without(:d023, 146_340) + [on(146_340, :d023), on(146_940, :d023), on(146_940, :d023)]
  )
  directory.link(51, 53)
  expect directory.free_codes_for(53).is_empty()
  expect directory.repair() == Repair { changes: [], stuck: [53] }
  expect pairs_of(directory) == [(52, 53)]
}

test "a repair leaves partners at one site alone, and recodes others around them" {
  site: Site? = each(usual_site(), none)
  var directory = directory_of(List.filled(3, Channel { code: :d023, site }))
  directory.link(0, 1)
  expect directory.repair() == Repair { changes: [change(2, :d023, :d025)], stuck: [] }
  expect pairs_of(directory).is_empty()
}

test "a repeater with no site is repaired" {
  var directory = Directory.of([:d023, :d047, :d047])
  expect pairs_of(directory) == [(0, 1), (0, 2), (1, 2)]

  directory.link(1, 2)
  expect pairs_of(directory) == [(0, 1), (0, 2)]
  expect directory.clashing_with(:d047) == [0, 1, 2]
  expect directory.repair()
    == Repair { changes: [change(1, :d047, :d025), change(2, :d047, :d025)], stuck: [] }
  expect pairs_of(directory).is_empty()
}

test "a channel with no free code in its turn can change in its partner's, or in the next pass" {
  // Channel 51 overlaps the crowd and 53, which has the one code left until its own turn.
  var directory = directory_of(
    crowd_without(:d026, 146_940) + [
      on(146_950, :d023),
      on(146_970, :d026),
      on(146_960, :d026),
      on(146_340, :d023),
      on(146_340, :d023),
    ]
  )
  var unlinked = copy directory
  expect unlinked.repair() == Repair {
    changes: [change(51, :d023, :d026), change(53, :d026, :d025), change(55, :d023, :d025)],
    stuck: [],
  }

  directory.link(51, 55)
  changes = [change(51, :d023, :d026), change(53, :d026, :d025), change(55, :d023, :d026)]
  expect directory.repair() == Repair { changes, stuck: [] }
  expect pairs_of(directory).is_empty()
}

test "partners with no free code change once a turn near one of them frees a code" {
  var directory = directory_of(
    without_sites(low_codes[3..]) + [
      on(146_940, :d023),
      on(146_940, :d026),
      on(146_940, :d023),
      on(146_340, :d023),
      on(146_340, :d025, latitude: 41_300_000),
      on(146_340, :d025, latitude: 40_500_000),
    ]
  )
  directory.link(51, 52)
  expect directory.free_codes_for(51).is_empty()

  changes = [change(51, :d023, :d025), change(52, :d023, :d025), change(54, :d025, :d026)]
  expect directory.repair() == Repair { changes, stuck: [] }
  expect pairs_of(directory).is_empty()
}

test "a repaired directory can be added to, linked and repaired again" {
  var directory = directory_of([on(146_940, :d023), on(146_940, :d023)])
  expect directory.repair() == Repair { changes: [change(1, :d023, :d025)], stuck: [] }

  directory.add_at(:d025, usual_site(frequency: 146_340_000))
  directory.link(1, 2)
  directory.add_at(:d244, usual_site(frequency: 146_340_000))
  expect pairs_of(directory) == [(2, 3)]
  expect directory.repair() == Repair { changes: [change(3, :d244, :d023)], stuck: [] }
  expect pairs_of(directory).is_empty()
}

test "a channel isn't stuck if the one that it clashed with changes later" {
  // Channel 52 overlaps the crowd and 51.
  var directory = directory_of(
    crowd_without(:d023, 146_940)
      + [on(146_960, :d023), on(146_950, :d023), on(146_340, :d023), on(146_340, :d023)]
  )
  directory.link(51, 54)
  expect directory.repair()
    == Repair { changes: [change(51, :d023, :d025), change(54, :d023, :d025)], stuck: [] }
  expect pairs_of(directory).is_empty()
}

test "a channel isn't stuck once its clash has gone, even if no code was free in its turn" {
  var directory = directory_of(
    [on(146_940, :d023)]
      + low_codes[1..].map(code => on(146_940, code, latitude: 41_300_000))
      + [on(146_940, :d023, latitude: 40_500_000)]
      + [on(146_340, :d023), on(146_340, :d023)]
  )
  directory.link(0, 54)
  expect directory.repair()
    == Repair { changes: [change(0, :d023, :d025), change(54, :d023, :d025)], stuck: [] }
  expect pairs_of(directory).is_empty()
}

// Repairs these channels, which have to be too crowded for all to get a code. The repair has to
// agree with the plain one, and do no harm.
fn checked_crowded_repair(take channels: List<Channel>) -> Repair {
  var directory = directory_of(channels)
  before = Set.of(pairs_of(directory))
  repair = directory.repair()
  expect repair == plain.repair(edit channels)
  expect directory.codes == channels.map(channel => channel.code)
  expect not repair.stuck.is_empty() and not repair.changes.is_empty()

  changed = repair.changes.map(each => each.position)
  for (first, second) in pairs_of(directory) {
    expect before.has((first, second)) and repair.stuck.has(second)
    expect not changed.has(first) and not changed.has(second)
  }

  repair
}

// The runs in steps.tests never use up all 52 pairs of codes, so this draws a crowd that does.
test "a crowded repair agrees with the plain one, and does no harm" {
  var rng = random.new(each(0..4))
  channels = List.filled_by(200, _ => {
    site = usual_site(
      frequency: 146_940_000 + rng.below(20_000),
      latitude: 40_000_000 + rng.below(20) * 100_000,
    )
    Channel { code: Code.all[rng.below(20)], site: if rng.chance(0.1) { none } else { site } }
  })

  _ = checked_crowded_repair(channels)
}

// The partners are anywhere in the order, and each pair takes the code of one of them.
fn link_some(edit channels: List<Channel>, link_count: Size, edit rng: random.Rng) {
  var order = List.filled_by(channels.size, position => position)
  rng.shuffle(edit order)
  for ends in order[..2 * link_count].chunks(2) {
    channels[ends[1]].code = channels[ends[0]].code
    plain.link(edit channels, ends[0], ends[1])
  }
}

// A few partners' bands overlap, and there are too few codes for all.
test "a crowded repair with links agrees with the plain one, and does no harm" {
  var rng = random.new(each(0..4))
  var channels = List.filled_by(240, _ => on(146_940 + rng.below(60), Code.all[rng.below(20)]))
  link_some(edit channels, 80, edit rng)

  repair = checked_crowded_repair(channels)
  expect repair.changes.any(changed => channels[changed.position].partner is not none)
  expect repair.stuck.any(position => channels[position].partner is not none)
}

// Channels with no site take all but ten alias pairs, so one turn often frees a code for another.
// About half of these directories need a second pass.
test "one repair finishes the job, however the turns depend on each other" {
  var rng = random.new(each(0..20))
  var channels = List.filled_by(200, _ => on(146_000 + rng.below(400), low_codes[rng.below(10)]))
  link_some(edit channels, 60, edit rng)
  channels += without_sites(low_codes[10..])

  var directory = directory_of(channels)
  repair = directory.repair()
  expect repair.stuck.all(position => directory.free_codes_for(position).is_empty())
  expect Set.of(repair.stuck) == Set.of(directory.flagged_pairs().map(pair => pair.second))
  expect repair == plain.repair(edit channels)
  expect directory.repair() == Repair { changes: [], stuck: repair.stuck }
}
