// What calls to the job history and to the catalog have in common.
import system
import web

// Every call only reads, so one that fails can be made again.
pub fn client(url: Url, auth: web.Auth?) -> web.Client {
  retry = web.Retry {
    max_attempts: 5,
    statuses: [429, 500, 502, 503, 504],
    first_delay: 1s,
    max_delay: 15s,
  }

  web.Client { site: web.site(url), auth, timeout: 60s, retry }
}

// The server chooses how long a page is, so a reply may have any size.
pub fn read_request() -> web.Request {
  web.Request { effect: :reads, decompress: true, max_body: system.no_limit }
}
