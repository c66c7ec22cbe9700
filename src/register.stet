// The office's application register. PROTOCOL.md describes its API.
import format
import json { Json }
import ./application { Parts }
import ./review { QuestionId, Revision }

pub data Event is Json { seq: Int, at: Moment, application: Text, change: format.Flat<Change> }

pub type Change = plans(Plans) | answer(Answer) | closed
pub Change is Json { tag = :member("type") }

pub data Plans { revision: Revision, parts: Parts }
pub data Answer { agency: Text, question: QuestionId, text: Text }
