// Tells the accountant which creditors were joined as an older case was read.
import ../desk
import ../rules/case { Joined }
import ../words/figures { dollars }

pub view JoinedNotice() {
  if not desk.case.joined.is_empty() {
    <div class="alert warning joined">
      <p>
        "Creditors whose names now match have been joined, and share their details and caps, so "
        "estimates may have changed. This is how an earlier version of the page had saved them:"
      </p>
      <ul>
        for i, joined in desk.case.joined key i { <li>{describe(joined)}</li> }
      </ul>
      <p>"If one is someone else, remove their claims and rank them again under a fuller name."</p>
      <button on.click={desk.forget_joined()}>"I’ve checked these"</button>
    </div>
  }
}

fn describe(joined: Joined) -> Text {
  Joined { creditor, numbers } = joined
  var text = creditor.name
  if not creditor.address.is_empty() { text.add(" of {creditor.address.lines().join(", ")}") }
  noun = if numbers.size == 1 { "claim" } else { "claims" }
  text.add(", with {noun} {numbers.map(it => "{it}").join(", ")},")
  text.add(" owed the company {dollars(creditor.owes_company)}")
  if creditor.is_insider { text.add(" and was a director or an owner") }
  "{text}."
}
