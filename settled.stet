// Takes repeated, revised guesses at a growing sequence, and releases each token once it has stayed
// unchanged long enough to trust.

pub module

import ./core/release
import ./core/token

pub type Count = release.Count

pub type Wait = release.Wait

pub type Token = token.Token
pub type Policy = release.Policy
pub type Tentative = release.Tentative
pub type Committed = release.Committed
pub type Reason = release.Reason
