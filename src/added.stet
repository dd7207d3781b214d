// The reply to a request that adds an account or a group.
import json { Json }
import sql { Row }

pub data Added { id: Int }
pub Added is Json
pub Added is Row
