import calls { CallError }
import icons { Icon }
import ./views/overview
import ./views/statement

pub view Layout(children: view()) {
  <div class="shell">
    <header>
      <a class="brand" href="/"><Icon name={icons.scale}/>"Where This Claim Ranks"</a>
    </header>
    children()
  </div>
}

view NoSuchPage(error: CallError) at else in Layout {
  <title>"Where This Claim Ranks"</title>
  <main class="flow">
    <h1>{error.message}</h1>
    <p><a href="/">"See all the claims"</a></p>
  </main>
}
