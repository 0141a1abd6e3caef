// How both servers are called.
import web

// Every call that this program makes is safe to repeat, so even a 500 is tried again.
pub fn with_retries(api: web.Client) -> web.Client {
  retry = web.Retry { max_attempts: 3, statuses: [429, 500, 502, 503, 504] }
  web.Client { ..api, timeout: 5s, retry }
}
