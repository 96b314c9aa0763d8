// Drawn runs of calls, links included, whose answers are compared with the plain model's.
import dcs { Directory, LinkError, NoSuchChannel, Site }
import ./helpers { CrowdedCode, pairs_of, usual_site }
import ./plain { Channel }

// There are few of each choice, so that channels often meet. No distance is near a sum of reaches.
table Band | frequency: Int | width: Int {
  usual    | 146_940_000    | 12_500
  touching | 146_952_500    | 12_500
  between  | 146_946_000    | 1
  wide     | 147_445_000    | 1_000_000
}

table Place | latitude: Int | reach: Int {
  home      | 40_000_000    | 50_000
  near      | 40_500_000    | 50_000
  beyond    | 41_300_000    | 50_000
  strong    | 49_500_000    | 1_000_000
}

type Spot = nowhere | at(Band, Place)

fn Spot.site(self) -> Site? {
  :at(band, place) = self else return none
  usual_site(band.frequency, band.width, place.latitude, reach: place.reach)
}

type Step =
  | add(CrowdedCode, Spot)
  | look_up(CrowdedCode, Spot)
  | recode(u8, CrowdedCode)
  | add_partner(u8, Spot)
  | repair

type Steps = List<Step> where it.size <= 64

test "a directory agrees with a plain list of channels" (steps: Steps) {
  var directory = Directory(), channels = List<Channel>()
  for step in steps {
    match step {
      :add(code, spot) => {
        directory.add_at(code, spot.site())
        channels.push(Channel { code, site: spot.site() })
      }

      :recode(choice, code) => {
        position = Int(choice) % (channels.size + 1)
        if position < channels.size {
          directory.recode(position, code)
          plain.recode(edit channels, position, code)
        } else {
          expect directory.recode(position, code) fails NoSuchChannel { position }
        }
      }

      // The new channel has the code of an earlier one, so that a link is often allowed.
      :add_partner(choice, spot) => {
        if channels.is_empty() { continue }
        earlier = Int(choice) % channels.size
        later = channels.size
        directory.add_at(channels[earlier].code, spot.site())
        channels.push(Channel { code: channels[earlier].code, site: spot.site() })
        if channels[earlier].partner is none {
          directory.link(later, earlier)
          plain.link(edit channels, later, earlier)
        } else {
          expect directory.link(later, earlier) fails LinkError.has_partner(earlier)
        }
      }

      :repair => expect directory.repair() == plain.repair(edit channels)
      :look_up(code, spot) => {
        expect directory.clashing_at(code, spot.site())
          == plain.flagged_with(channels, Channel { code, site: spot.site() })
        expect directory.clashing_with(code) == plain.flagged_with(channels, Channel { code })
        expect directory.free_codes_at(spot.site()).codes()
          == plain.free_codes_at(channels, spot.site())
      }
    }
  }

  expect pairs_of(directory) == plain.flagged_pairs(channels)
  expect directory.codes == channels.map(channel => channel.code)
  for position, channel in channels {
    expect directory.site_of(position) == channel.site
    expect directory.partner_of(position) == channel.partner
    expect directory.free_codes_for(position).codes() == plain.free_codes_for(channels, position)
  }
}
