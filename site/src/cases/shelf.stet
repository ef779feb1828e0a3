// The write-ups that come with the page. They're all made up, as are the bank and its tools.
import ../rules/write_up { Case, Draft }
import ./keystone
import ./ledgerline
import ./postbag
import ./riskgrid
import ./tellerkit

// People link to these ids, so add a write-up at the end of its tool's list.
pub fn known_cases() -> List<Case> {
  numbered(101, ledgerline.drafts)
    + numbered(201, keystone.drafts)
    + numbered(301, riskgrid.drafts)
    + numbered(401, tellerkit.drafts)
    + numbered(501, postbag.drafts)
}

fn numbered(first: Int, drafts: [Draft]) -> List<Case> {
  List.filled_by(drafts.size, at => Case {
    ..Case("KE-{first + at}", drafts[at].masked()),
    is_built_in: true,
  })
}
