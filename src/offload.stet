// Does long work on a helper thread, so that quick calls are answered meanwhile.
import cores
import ./refusal { Refusal, refuse_closing }

pub fn compute<T: Copy + Owned>(work: pure fn() -> T fails Refusal) -> T fails Refusal {
  cores.compute(work) else refuse_closing()
}
