// Recodes a directory's channels so that they don't clash.

part of dcs

pub data Change { position: Size, old_code: Code, new_code: Code }

// Both lists are in rising order of position. A stuck channel is still flagged with an earlier one.
pub data Repair { changes: List<Change>, stuck: List<Size> }

// Takes the channels once, in order, and gives each that's flagged with an earlier one its lowest
// free code. If none is free, the channel keeps its code and is stuck.
pub fn Directory.repair(edit self) -> Repair {
  var changes = List<Change>(), stuck = List<Size>()
  for position in 0..@codes.size {
    if not @is_flagged_with_earlier(position) { continue }

    if @free_codes(@index.site_of(position), position).first() is some(new_code) {
      changes.push(Change { position, old_code: @codes[position], new_code })
      @set_code(position, new_code)
    } else {
      stuck.push(position)
    }
  }

  Repair { changes, stuck }
}

fn Directory.is_flagged_with_earlier(self, position: Size) -> Bool {
  require position < @codes.size

  claim result == any other in 0..position { @would_flag(@codes[position], @site(position), other) }

  code = @codes[position]
  site = @index.site_of(position) else return @clashing_with(code).first() != position
  candidates = @index.candidates(site, @codes.size)
  candidates.any(other => @is_flagged_with(other, code, site) and other < position)
}
