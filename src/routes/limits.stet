// Limits for the routes that do more work than an ordinary request may.
import server/http

// For a route that goes through the whole roster or a whole group, or may have to record a whole
// group's expiries first. With a time limit, its change takes turns with other requests. They all
// have the same memory, so that whatever a roster has saved can be edited, confirmed and cleared.
pub const bulk = http.Options { time_limit: 5m, cpu: 10s, memory: 12 << 30 }
