// Where a reviewer judges a search's ads, one at a time.
import icons { Icon }
import widgets/shortcuts
import widgets/toasts
import ../../share/ads { Ad }
import ../../share/scoring { Verdict }
import ../../src/judging { Offer, WaitingSearch }
import ./layout { Shell }
import ./queue_screen { StartButton }
import ./wording { verdict_word }

view JudgeScreen(id: Text) at "/review/{id}" in Shell {
  live question = await Server.judging.question(id)
  live queue = await Server.judging.queue()

  // The ad stays until the reviewer moves on, even if someone else judges it. If it changed by
  // itself, a verdict that was meant for one ad could land on the next.
  var shown: Offer? = @question.offer
  var choice: Verdict? = none
  var listener = shortcuts.Listener()
  live is_wanted = @shown is not none and (@shown == @question.offer or save.running)

  action save(offer: Offer, verdict: Verdict) {
    skip if running

    next = await Server.judging.judge(id, offer.number, verdict)
    toasts.show("Saved “{offer.ad.title}” as {verdict.name}", duration: 3s)
    show(next)
  }

  fn show(offer: Offer?) {
    (@shown, @choice) = (offer, none)
    Window.focus("subject")
  }

  // A key only chooses. A verdict is final, so it takes Enter as well to save one.
  fn press(event: KeyEvent) {
    if not @is_wanted or save.running { return }
    commands = Verdict.all.map(it => shortcuts.Command {
      id: it,
      label: verdict_word(it),
      keys: key_for(it),
    })

    @choice = @listener.press(event, commands) else return
    Window.focus("save")
  }

  <title>"Judging “{@question.search}”"</title>
  <div class="judging" on.keydown={press(event)}>
    <div class="search">
      <p class="muted">"A job seeker searched for"</p>
      <h1><Icon name={icons.search}/>{@question.search}</h1>
      if not @question.note.is_blank() { <p class="muted">{@question.note}</p> }
    </div>
    if @shown is some(offer) { <AdCard ad={offer.ad} key={offer.number}/> }
    if @is_wanted {
      <VerdictForm
        choice={edit @choice}
        is_saving={save.running}
        on.save={if @shown is some(offer) { save(offer, value) }}
      />
    } else if @shown != @question.offer {
      <div class="alert moved-on" role="status">
        if @shown is none {
          <p>"This search needs another verdict."</p>
        } else {
          <p>
            "This ad no longer needs a verdict. It has just been judged, or its search was paused or closed."
          </p>
        }
        <button class="primary" on.click={show(@question.offer)}>"Continue"</button>
      </div>
    } else {
      <Finished others={@queue.filter(other => other.id != id)}/>
    }
    <a class="muted leave" href="/review">"Back to all searches"</a>
  </div>
}

view AdCard(ad: Ad) {
  // Shows the title, and as much of the search above it as there's room for.
  task show_title {
    await next_draw()  // so that this comes after a reload has put the page back where it was
    Window.scroll("html", 0, 0)
    Window.scroll_into_view("ad-title")
  }

  <article class="card ad" id="subject" tabindex="-1" aria-label="The ad to judge">
    <h2 id="ad-title">{ad.title}</h2>
    <div class="row muted">
      if not ad.employer.is_empty() { <span><Icon name={icons.building}/>{ad.employer}</span> }
      if not ad.location.is_empty() { <span><Icon name={icons.map_pin}/>{ad.location}</span> }
    </div>
    if not ad.summary.is_empty() { <p>{ad.summary}</p> }
  </article>
}

view VerdictForm(edit choice: Verdict?, is_saving: Bool, on.save: Verdict) {
  <div class="verdict" role="group" aria-labelledby="ask">
    <h3 id="ask">"Does this ad suit their search?"</h3>
    for verdict in Verdict.all {
      <button
        class="choice {verdict.name}"
        aria-label={verdict_word(verdict)}
        aria-pressed={@choice == verdict}
        disabled={is_saving}
        on.click={@choice = verdict}
      >
        <Icon name={if verdict is :suitable { icons.thumbs_up } else { icons.thumbs_down }}/>
        {verdict_word(verdict)}
        <span class="wide-only"><shortcuts.KeyCaps keys={key_for(verdict)}/></span>
      </button>
    }
    <button
      id="save"
      class="primary"
      disabled={@choice is none or is_saving}
      on.click={if @choice is some(verdict) { on.save(verdict) }}
    >
      "Save verdict"
    </button>
    <small class="muted">
      <span class="wide-only">"Press S or U, and then Enter. "</span>
      "The first verdict saved on an ad is final."
    </small>
  </div>
}

view Finished(others: List<WaitingSearch>) {
  <div class="card empty" id="subject" tabindex="-1">
    <Icon name={icons.circle_check}/>
    <h2>"This search needs nothing more for now"</h2>
    if not others.is_empty() {
      <StartButton queue={others}>"Next search"</StartButton>
    } else {
      <p>"No other search is waiting. Thank you!"</p>
    }
  </div>
}

table key_for(verdict: Verdict) -> shortcuts.Keys {
  :suitable   => "s"
  :unsuitable => "u"
}
