// Waits out a server's 429s. This goes beneath the client's own retries, so that a 429 uses up
// none of a call's tries, and doesn't give it fresh ones either.
import backoff
import tasks
import web

const patience = 2m
const call_ended = tasks.Notify.new()

// When a server last answered, and how many calls to it are open. The calls that are made to one
// server at once share this, since an answer to any of them shows that it's still working.
pub shared port ServerActivity = ActivityTracker { begin_call, end_call, is_silent, is_idle }

pub type ActivityTracker { last_answer: MonotonicTime, open_calls: Int = 0 }

// The first two minutes are counted from now.
pub fn ActivityTracker.new() -> ActivityTracker {
  ActivityTracker { last_answer: Clock.monotonic() }
}

fn ActivityTracker.begin_call(edit self) { @open_calls += 1 }

fn ActivityTracker.end_call(edit self, was_answered: Bool) {
  @open_calls -= 1
  if was_answered { @last_answer = Clock.monotonic() }
  call_ended.wake_all()
}

fn ActivityTracker.is_silent(self) -> Bool { Clock.monotonic() - @last_answer >= patience }

fn ActivityTracker.is_idle(self) -> Bool { @open_calls == 0 }

// Sends a call again after each 429, for as long as `ServerActivity` shows that its server works.
pub data RateLimitWaiter {}

pub RateLimitWaiter is Http {
  fn send(self, url: Url, via: web.Route, request: web.Request) -> Http.send {
    var refusals = 0
    loop {
      ServerActivity.begin_call()
      sent = Http.send(url, via, request)
      ServerActivity.end_call(sent is :ok(reply) and reply.status() == 200)
      :ok(refusal) = sent else return sent
      if refusal.status() != 429 { return sent }

      refusals += 1
      wait = wait_after(refusal, refusals)
      if wait > patience or has_stopped_answering() { return sent }
      if tasks.sleep(wait) is not :woke { return :canceled }
    }
  }

  forward send_listed,
    send_public,
    count_try,
    new_call,
    read,
    write,
    finish,
    close,
    socket_headers,
    accept_socket,
    run_socket,
    receive,
    send_message,
    unsent_bytes,
    wait_until_sent,
    close_socket,
    wait_to_retry
}

fn wait_after(refusal: web.SendResult, refusals: Int) -> Duration {
  // A damaged reply's headers are lost, and it may have asked for any wait.
  :response(reply) = refusal else return patience
  asked = reply.retry_after(Clock.now()) else return backoff.delay_after(refusals, 1s, 15s)
  max(asked, 1s)
}

// A 429 can overtake the answer to a call that was sent with it, so this waits for any that's open.
fn has_stopped_answering() -> Bool {
  _ = call_ended.wait_until(
    forever,
    () => ServerActivity.is_idle() or not ServerActivity.is_silent(),
  )
  ServerActivity.is_silent()
}
