// A page test's clock starts at 09:00 on this day, which is Monday 1 March 2027.
pub const march_1 = 20_878
