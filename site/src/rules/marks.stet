// What a chart or a sequence can show: a closure with its verdict, or a miss, which has no closure.
import ./sifting { Verdict }

pub table Mark | label: Str {
  miss         | "missed"
  bounce       | "bounce"
  phantom      | "phantom"
  unclear      | "unclear"
  accepted     | "accepted"
  by_hand      | "by hand"
}

pub table mark_of(verdict: Verdict) -> Mark {
  :accepted => :accepted
  :bounce   => :bounce
  :phantom  => :phantom
  :unclear  => :unclear
  :by_hand  => :by_hand
}

// A closure is shown as what it was judged to be, so never as a miss.
claim every verdict: Verdict { mark_of(verdict).name == verdict.name }
