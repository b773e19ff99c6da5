// A sheet of ruled paper, for the diary or the plan. Its style sheet has all that styles their
// tables.
pub view RuledSheet(children: view(), ...section) {<section class="ruled" ...>children()</section>}
