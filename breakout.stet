// Plans the splice from a ribbon cable to loose-tube cables.

pub module

must be proved

import ./color
import ./job
import ./rack
import ./screening
import ./sheet
import ./survey

pub type Hue = color.Hue
pub type Color = color.Color

pub type Job = job.Job
pub type Ribbon = job.Ribbon
pub type Tube = job.Tube
pub type Tray = job.Tray
pub type RibbonFiber = job.RibbonFiber
pub type TubeFiber = job.TubeFiber
pub type Fiber = job.Fiber
pub type Route = job.Route

pub type Status = survey.Status
pub type LiveFiber = survey.LiveFiber
pub type Reason = screening.Reason
pub type Place = rack.Place
pub type Sheet = sheet.Sheet
pub type Row = sheet.Row
pub type Outcome = sheet.Outcome
pub type Joint = sheet.Joint
pub type Fusion = sheet.Fusion
