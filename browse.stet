// A screen reader's browsing cursor.

pub module

import ./element
import ./page

pub type Id = element.Id
pub type Role = element.Role
pub type Element = element.Element
pub type TreeError = page.TreeError
