// What calls to the job history and to the catalog have in common.
import error
import json
import web
import ./rate_limits { RateLimitWaiter }

// Every call only reads, so one that fails can be made again. A 429 is left to `RateLimitWaiter`.
pub fn client(url: Url, auth: web.Auth?) -> web.Client {
  retry = web.Retry {
    max_attempts: 5,
    statuses: [500, 502, 503, 504],
    first_delay: 1s,
    max_delay: 15s,
  }

  web.Client { site: web.site(url), auth, timeout: 60s, retry }
}

// Returns a reply with the status 200, or fails. The caller has to provide `ServerActivity`, as in
// `with ServerActivity = ActivityTracker.new() { … }`, around all the calls that it makes to this
// server at once.
pub fn fetch(api: web.Client, path: Url, call: web.Request = web.Request {}) -> web.Response {
  // The server chooses how long a page is, so a reply may have any size that can be parsed.
  request = web.Request { ..call, effect: :reads, decompress: true, max_body: json.max_size }
  reply = with Http = RateLimitWaiter {} { api.request(path, request) }

  // Another 2xx, such as 202 or 206, may have well-formed JSON with only a part of the answer.
  if reply.status != 200 {
    fail error.other("it responded with {reply.status}, and only 200 is a whole answer")
  }

  reply
}
