// Why a well-formed request was refused. The client is sent the case's name, and nothing is saved.
pub type Refusal =
  | conflict  // Another change set has that number.
  | gap       // An earlier change set hasn't arrived.
  | open      // A promotion is unfinished, and this set isn't part of it.
  | ahead     // The register has a version that this server hasn't published.
  | missing   // There's no such register or store, or nothing to undo or to finish.
  | full      // It would go over a quota.
