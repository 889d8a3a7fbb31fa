// What `verify` finds.

// The stretches from `first` up to `end`, of which at least one doesn't have its measured records.
// `page` is the first damaged page. If it's none, the records just aren't the originals.
pub data Damage { first: Size, end: Size, page: Int? = none }

// How a file's records are shared out among its stretches.
pub data Numbering { stretch_records: Size, record_count: Size }
