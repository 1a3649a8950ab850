// Fits sprinkler runs into a night, within the soak pauses and the flow limit of every pipe.

pub module

import ./rules
import ./site

pub type Zone = site.Zone

pub type Pipe = site.Pipe

pub type Thousandths = site.Thousandths

pub type Flow = site.Flow
pub type Minutes = site.Minutes
pub type Site = site.Site
pub type SiteError = site.SiteError
pub type Watering = site.Watering

pub type Run = rules.Run
pub type Window = rules.Window
