// A screen reader's browsing cursor. Give `Reader.new` a toolkit's elements, and pass the user's
// commands to `Reader.run`.

pub module

// A panic would leave a blind user with no speech. This covers every module of the package.
must not panic

import ./element
import ./grid
import ./page
import ./reader
import ./response
import ./speech
import ./targets

pub type Id = element.Id
pub type Role = element.Role
pub type Level = element.Level
pub type Span = element.Span
pub type Checked = element.Checked
pub type Live = element.Live
pub type Element = element.Element
pub type TreeError = page.TreeError

pub type Reader = reader.Reader
pub type Command = reader.Command
pub type Target = targets.Target
pub type Direction = grid.Direction

pub type Response = response.Response
pub type Position = response.Position
pub type Action = response.Action
pub type Obstacle = response.Obstacle
pub type Announcement = response.Announcement
pub type Urgency = response.Urgency
pub type Phrase = speech.Phrase
pub type PhraseKind = speech.PhraseKind
