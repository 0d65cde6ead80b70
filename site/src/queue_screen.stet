// A reviewer's first screen, with the searches that need a verdict.
import icons { Icon }
import widgets/relative_time { RelativeTime }
import ../../src/judging { WaitingSearch }
import ./layout { Shell }

view QueueScreen() at "/review" in Shell {
  live queue = await Server.judging.queue()

  <title>"To judge"</title>
  <header>
    <hgroup>
      <h1>"To judge"</h1>
      <p>"Pick a search, and say whether each ad would suit the person who typed it."</p>
    </hgroup>
    if @queue.first() is some(oldest) {
      <a class="button primary" href="/review/{oldest.id}">
        "Start judging" <Icon name={icons.arrow_right}/>
      </a>
    }
  </header>
  if @queue.is_empty() {
    <div class="empty">
      <Icon name={icons.coffee}/>
      <h2>"Nothing needs a verdict"</h2>
      <p>"A search will appear here as soon as an analyst enters one."</p>
    </div>
  }
  <ul>
    for waiting in @queue { <SearchCard waiting={waiting}/> }
  </ul>
}

view SearchCard(waiting: WaitingSearch) {
  <li>
    <a class="card" href="/review/{waiting.id}" aria-label="Judge {waiting.search}">
      <h2><Icon name={icons.search}/>{waiting.search}</h2>
      <p class="muted">{waiting.note}</p>
      <small class="muted">"Added " <RelativeTime at={waiting.entered_at} is_past={true}/></small>
    </a>
  </li>
}
