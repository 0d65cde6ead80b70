// A reviewer's first screen, with the searches that need a verdict.
import icons { Icon }
import router
import widgets/relative_time { RelativeTime }
import ../../src/judging { WaitingSearch }
import ./layout { Shell }

view QueueScreen() at "/review" in Shell {
  live queue = await Server.judging.queue()

  <title>"To judge"</title>
  <header>
    <hgroup>
      <h1>"To judge"</h1>
      <p>"Pick a search, and say whether each ad would suit the person who typed it."</p>
    </hgroup>
    if not @queue.is_empty() { <StartButton queue={@queue}>"Start judging"</StartButton> }
  </header>
  if @queue.is_empty() {
    <div class="empty">
      <Icon name={icons.coffee}/>
      <h2>"Nothing needs a verdict"</h2>
      <p>"A search will appear here as soon as an analyst enters one."</p>
    </div>
  }
  <ul>
    for waiting in @queue { <SearchCard waiting={waiting}/> }
  </ul>
}

// Opens one of the searches at random. Everyone in a search is offered the same ad, so reviewers
// who all began with the oldest would keep judging over each other.
pub view StartButton(queue: List<WaitingSearch>, children: view()) {
  <button class="primary" on.click={router.push("/review/{queue[Random.below(queue.size)].id}")}>
    children() <Icon name={icons.arrow_right}/>
  </button>
}

view SearchCard(waiting: WaitingSearch) {
  <li>
    <a class="card" href="/review/{waiting.id}" aria-label="Judge {waiting.search}">
      <h2><Icon name={icons.search}/>{waiting.search}</h2>
      <p class="muted">{waiting.note}</p>
      <small class="muted">"Added " <RelativeTime at={waiting.entered_at} is_past={true}/></small>
    </a>
  </li>
}
