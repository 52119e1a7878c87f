// The limits that routes in several files share.
import server/http

// For a route that works through the whole code.
pub const whole_code = http.Options { cpu: 20s, memory: 1 << 30, time_limit: 120s }
