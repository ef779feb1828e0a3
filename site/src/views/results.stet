// The matches for the open trace, and the one that's chosen.
import ../rules/facets { Facet }
import ../rules/search { Match, strength }
import ../write_ups
import ./case_buttons { CaseButtons }
import ./comparison { Comparison }
import ./facet_list { FacetList }
import ./fix { Fix, byline }
import ./open_trace

pub live matches = search.search(write_ups.all, open_trace.trace)

var chosen_facet = Facet.all
var chosen_id = ""

// A facet lapses if its last write-up is deleted.
live facet = if @chosen_facet.count(@matches) > 0 { @chosen_facet } else { Facet.all }
live shown = @facet.narrow(@matches)
live opened: Match? = @shown.first_where(found => found.case.id == @chosen_id) else @shown.first()

pub fn forget_choices() { (@chosen_facet, @chosen_id) = (:all, "") }

pub view Results() {
  <div class="results">
    <aside aria-label="Matches">
      <FacetList matches={@matches} chosen={@facet} on.choose={@chosen_facet = value}/>
      <div class="count">
        <h2 class="eyebrow" aria-live="polite">
          if @facet is not :all { "{@shown.size} of " }
          {@matches.size.with_noun("known fix", "known fixes")}
        </h2>
        if @facet is not :all {
          <button class="link" on.click={@chosen_facet = :all}>"Show all"</button>
        }
      </div>
      for found in @shown key found.case.id {
        <MatchCard found={found} is_open={@opened?.case.id == found.case.id}/>
      }
    </aside>
    if @opened is some(found) {
      <article class="panel">
        <Fix case={found.case}><CaseButtons case={found.case}/></Fix>
        <Comparison trace={open_trace.trace} found={found}/>
      </article>
    }
  </div>
}

view MatchCard(found: Match, is_open: Bool) {
  live score = found.score()

  <button
    class="plain match {strength(@score).name}"
    aria-current={is_open}
    on.click={@chosen_id = found.case.id}
  >
    <span class="dial" style.--score="{@score}%"><span>"{@score}"</span></span>
    <span class="about">
      <span class="eyebrow">"{strength(@score).name} match"</span>
      <strong>{found.case.title()}</strong>
      <small>{byline(found.case)}</small>
    </span>
  </button>
}
