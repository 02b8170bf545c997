// settled.txt, which has a line for each settlement that was made.
import json { Json }
import printf
import time
import ./merge { Side }
import ./review
import ./survey { Decision }

pub data Settlement { line: Text }
pub Settlement is Json

pub fn Settlement.of(clash: Decision, kept: Side, now: Moment) -> Settlement {
  sides = "{review.side_of(clash, kept)} over {review.side_of(clash, kept.other())}"
  line = "{time.format(now).cut('.').0}Z kept {kept.name}: {sides}"
  Settlement { line: printf.replace_control_chars(line) }
}
