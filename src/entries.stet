// Who did something, and when. A plain record, a chat and an invented crew all become these.
import time

// `date` is the date as it was written, which needn't be the date of `at` in UTC.
pub data Entry { at: Moment, date: time.Date, name: Text }
