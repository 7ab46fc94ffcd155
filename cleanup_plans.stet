// Copy, move and cleanup plans for records whose types are only known at run time.
//
// Describe a type as a Layout, find its parts as Places, and keep its data in a Value. A Value
// knows which of its parts are initialized, and asks your Host to copy and release their resources.

pub module

import ./core/host
import ./core/layout
import ./core/place
import ./core/value

pub type Layout = layout.Layout
pub type LayoutError = layout.LayoutError
pub type Place = place.Place
pub type NoSuchPart = place.NoSuchPart
pub type Value = value.Value
pub type Status = value.Status
pub type Refusal = value.Refusal
pub trait Host = host.Host
