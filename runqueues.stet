// A constant-time preemptive scheduler for one processor.

pub module

import ./policy

pub type Period = policy.Period

pub type Ticks = policy.Ticks
pub type Nice = policy.Nice
pub type Reason = policy.Reason
pub type Settings = policy.Settings
