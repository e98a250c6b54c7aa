// Each kind of row has its own type of id, so that two can't be swapped.
import json { Json }
import sql { Row }

pub type PaintId = distinct Int
pub PaintId is Json
pub PaintId is Row

pub type PotId = distinct Int
pub PotId is Json
pub PotId is Row

pub type EntryId = distinct Int
pub EntryId is Json
pub EntryId is Row

pub type BatchId = distinct Int
pub BatchId is Json
pub BatchId is Row

pub type MixtureId = distinct Int
pub MixtureId is Json
pub MixtureId is Row

pub type CanvasId = distinct Int
pub CanvasId is Json
pub CanvasId is Row

pub type PassageId = distinct Int
pub PassageId is Json
pub PassageId is Row
