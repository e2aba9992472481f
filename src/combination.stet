// One image test on one kind of hardware, and what's remembered about it.
import json { Json }
import ./history { History }
import ./name { Name }

pub data Combination { scene: Name, gpu: Name, driver: Name, quality: Name }
pub Combination is Json, Ordered

pub data Record { history: History = History() }
