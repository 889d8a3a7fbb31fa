// Decides whether an allowance has room for what a command is about to do.
import ./catalog { Catalog }
import ./ecc
import ./geometry { Geometry }
import ./problem { Problem }
import ./sizes { Allowance, ByteSize }

pub fn check_for_job(measured: Catalog, allowance: Allowance) {
  limit = allowance.total(measured.plan.geometry.flat_size)
  if measured.peak_space() > limit { fail Problem.no_room(measured.peak_space(), limit) }
}

// An ecc file that's kept isn't written, so it doesn't count. A job may resume with no allowance,
// and all that's known of the one that started it is that it had room for the peak.
pub fn check_for_ecc_file(shape: Geometry, allowance: Allowance?, is_kept: Bool) {
  claim if has_room_for_both(allowance, shape) { succeeds } else { fails or is_kept }

  needed = shape.file_size(:settled) + if is_kept { 0 } else { ecc.size_for(shape) }
  if allowance is some(given) {
    limit = given.total(shape.flat_size)
    if needed > limit { fail Problem.no_room_to_protect(needed, limit) }
  } else if needed > shape.peak_space() {
    fail Problem.needs_allowance_to_protect(needed)
  }
}

// Fails if a job would finish, and the allowance hasn't room for its peak and then for both files.
pub fn check_for_job_and_ecc_file(planned: Catalog, allowance: Allowance, stop_at: Size?) {
  spec stops_short = stop_at is some(stop) and stop < planned.plan.stretch_count()

  claim succeeds == (stops_short or is_enough_to_finish(allowance, planned))

  // It asks for the least allowance that would do.
  claim every size: ByteSize {
    if fails Problem.no_room_for_both(least, _) {
      is_enough_to_finish(Allowance { size, is_extra: false }, planned) == (size.bytes >= least)
    }
  }

  if stop_at is some(stop) and stop < planned.plan.stretch_count() { return }
  shape = planned.plan.geometry
  needed = max(shape.peak_space(), shape.file_size(:settled) + ecc.size_for(shape))
  limit = allowance.total(shape.flat_size)
  if needed > limit { fail Problem.no_room_for_both(needed, limit) }
}

pub spec fn fits(measured: Catalog, allowance: Allowance?) -> Bool {
  allows(allowance, measured, measured.peak_space())
}

// Whether this much space is within the allowance, if there is one.
pub spec fn allows(allowance: Allowance?, measured: Catalog, space: Int) -> Bool {
  given = allowance else return true
  uncounted = if given.is_extra { measured.plan.geometry.flat_size } else { 0 }
  space - uncounted <= given.size.bytes
}

pub spec fn has_room_for_both(allowance: Allowance?, shape: Geometry) -> Bool {
  both = shape.file_size(:settled) + ecc.size_for(shape)
  given = allowance else return both <= shape.peak_space()
  uncounted = if given.is_extra { shape.flat_size } else { 0 }
  both - uncounted <= given.size.bytes
}

spec fn is_enough_to_finish(allowance: Allowance, planned: Catalog) -> Bool {
  fits(planned, allowance) and has_room_for_both(allowance, planned.plan.geometry)
}
