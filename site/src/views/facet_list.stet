import ../rules/facets { Facet, choices_for }
import ../rules/search { Match }

// A row for each tool that has matches. Pressing the chosen facet again goes back to all of them.
pub view FacetList(matches: [Match], chosen: Facet, on.choose: Facet) {
  <div class="facets" role="group" aria-label="Tool and version">
    <h2 class="eyebrow">"Your tool and version"</h2>
    for choices in choices_for(matches) {
      <div class="tool">
        <Choice
          facet={:tool(choices.tool)}
          matches={matches}
          chosen={chosen}
          on.choose={on.choose(value)}
        />
        for version in choices.versions {
          <Choice
            facet={:version(choices.tool, version)}
            matches={matches}
            chosen={chosen}
            on.choose={on.choose(value)}
          />
        }
      </div>
    }
  </div>
}

view Choice(facet: Facet, matches: [Match], chosen: Facet, on.choose: Facet) {
  live count = facet.count(matches)

  <button
    aria-label="{full_name(facet)}, {@count.with_noun("fix", "fixes")}"
    aria-pressed={facet == chosen}
    on.click={on.choose(if facet == chosen { :all } else { facet })}
  >
    if facet is :version(_, version) { {version} } else { <b>{full_name(facet)}</b> }
    <small>"{@count}"</small>
  </button>
}

fn full_name(facet: Facet) -> Text {
  match facet {
    :all => "All"
    :tool(tool) => tool
    :version(tool, version) => "{tool} {version}"
  }
}
