// What has winning values of its own: one box of one sample element, in one situation.
import ./situations { Situation }

pub table BoxKind | suffix: Str {
  own             | ""
  before          | "::before"
  after           | "::after"
}

// `element` is a position in the outline.
pub data Scene { element: Size, box: BoxKind = :own, situation: Situation = Situation {} }
