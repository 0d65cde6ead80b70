// What a reviewer does in a scene.
import server/scenarios { TestClient }
import ../../share/scoring { Verdict }
import ../judging
import ./entering { baker }

// Judges the ad on offer, and returns its title.
pub fn judge_next(reviewer: TestClient, id: Str, verdict: Verdict) -> Text {
  offer = reviewer.send(Server.judging.question(id)).offer else panic("no ad is on offer")
  _ = reviewer.send(Server.judging.judge(id, offer.number, verdict))
  offer.ad.title
}

// Judges the ad that a search offers, which has to have this title.
pub fn judge_in(reviewer: TestClient, search: Str, title: Str, verdict: Verdict) {
  expect judge_next(reviewer, queued(reviewer, search), verdict) == title
}

// The id of a search that's in this reviewer's queue.
pub fn queued(reviewer: TestClient, search: Str) -> Text {
  queue = reviewer.send(Server.judging.queue())
  copy (queue.first_where(it => it.search == search) else panic("it isn't in the queue")).id
}

// Each search in the queue, with the ad that it offers.
pub fn offers(reviewer: TestClient) -> List<Text> {
  reviewer.send(Server.judging.queue()).map(it => {
    offer = reviewer.send(Server.judging.question(it.id)).offer else panic("it's in the queue")
    Text("{it.search}: {offer.ad.title}")
  })
}

// Tries to judge Baker, which has to be refused just if the search isn't in their queue.
pub fn is_kept_from(reviewer: TestClient, id: Str) -> Bool {
  is_queued = reviewer.send(Server.judging.queue()).any(it => it.id == id)
  status = reviewer.post_call(Server.judging.judge(id, baker, :unsuitable)).status()
  expect status == if is_queued { 200 } else { 403 }
  not is_queued
}
