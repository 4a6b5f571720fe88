// Choosing the pages that deserve a visit today, and their order. This only proposes, and
// ration.stet decides how many there's room for.
import ./address { Address }
import ./calendar { Day }
import ./state { State }

// The sites take turns. Within a turn, the page that has waited longest goes first.
data Proposal { at: Address, turn: Int, due: Int }

// Returns pages that aren't on today's list yet, with the most deserving first.
pub fn propose(state: State, today: Day) -> List<Address> {
  var proposals = List<Proposal>()
  for row in state.sites.all() { proposals.append(propose_for_site(state, row.key(), today)) }
  proposals.sort_by(proposal => (proposal.turn, proposal.due))
  proposals.map(proposal => proposal.at)
}

fn propose_for_site(state: State, name: Str, today: Day) -> List<Proposal> {
  listed = state.visits.count_under((today, name))
  room = state.site_limit(name) - listed
  var proposals = List<Proposal>()
  for row in state.pages.all_by(it => it.due).under(name).through((name, today)) {
    if proposals.size >= room { break }
    (at, page) = (row.key(), row.value())
    if page.is_first_visit_on(today) and not state.is_listed(at, today) {
      proposals.push(Proposal { at, turn: listed + proposals.size, due: page.due })
    }
  }

  proposals
}
