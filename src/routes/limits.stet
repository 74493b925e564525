// Limits for the routes that do more work than an ordinary request may.
import server/http

// For a route that goes through the whole roster or a whole group. With a time limit, its change
// takes turns with other requests.
pub const bulk = http.Options { time_limit: 5m, cpu: 10s, memory: 4 << 30 }
