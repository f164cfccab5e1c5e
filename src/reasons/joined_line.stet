// Notices a hidden line that a save would join to another line. A hidden line is whatever is hidden
// on a line that is blank in the editor's copy.
import ../blank_lines { Lines, is_on_blank_line, line_at }
import ../letters { Letter }
import ../survey { Survey }
import ../weave { Site }

// Whether each hidden line is still on a blank line, along with nothing that was hidden on
// another.
pub spec fn are_apart(before: [Letter], after: [Letter], sites: [Site]) -> Bool {
  every site in sites {
    if is_on_blank_line(before, site.gap) {
      is_on_blank_line(after, site.new_gap) and every other in sites {
        line_at(after, other.new_gap) != line_at(after, site.new_gap)
          or line_at(before, other.gap) == line_at(before, site.gap)
      }
    }
  }
}

// Returns each site that keeps a hidden line from having a line to itself. Those whose indexes are
// `already` stranded are left out, so that removing them doesn't take a hidden line too.
pub fn stranded(survey: Survey, already: Set<Size>) -> List<Site> {
  spec old_copy = survey.before
  spec new_copy = survey.after.text
  claim if already.is_empty() and result.is_empty() { are_apart(old_copy, new_copy, survey.sites) }

  (before, after, sites) = (survey.lines, Lines(survey.after.text), survey.sites)

  // If several come to share a line, it belongs to the last, whose line break ends it.
  var owners = Map<Size, Size>()
  for index, site in sites {
    invariant if already.is_empty() {
      every done in sites[..index] {
        done.gap <= old_copy.size
          and if is_on_blank_line(old_copy, done.gap) {
            done.new_gap <= new_copy.size and owners.has(after.numbers[done.new_gap])
          } else {
            true
          }
      }
    }

    if before.is_blank_at(site.gap) and not already.has(site.index) {
      owners[after.numbers[site.new_gap]] = before.numbers[site.gap]
    }
  }

  var found = List<Site>()
  for index, site in sites {
    invariant if already.is_empty() and found.is_empty() {
      every done in sites[..index] {
        done.new_gap <= new_copy.size
          and if is_on_blank_line(new_copy, done.new_gap) {
            if owners.get(after.numbers[done.new_gap]) is some(owner) {
              owner == line_at(old_copy, done.gap)
            } else {
              true
            }
          } else {
            not is_on_blank_line(old_copy, done.gap)
          }
      }
    }

    is_joined = if after.is_blank_at(site.new_gap) {
      owners.get(after.numbers[site.new_gap]) is some(owner) and owner != before.numbers[site.gap]
    } else {
      before.is_blank_at(site.gap)
    }

    if is_joined and not already.has(site.index) { found.push(site) }
  }

  found
}
