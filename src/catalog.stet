// The translations that a run has needed so far. Cores with the same dead parts are of one kind,
// and share theirs.
import ./chip { Core }
import ./isa { Instruction }
import ./translation { Translation }

pub type Catalog {
  pub readonly cores: [Core],
  pub readonly programs: [List<Instruction>],
  kinds: List<Size>,  // For each core, the first one with the same dead parts.
  translations: List<Map<Size, Frozen<Translation>>>,  // By program, and then by kind.
}
  claim every program in @programs { isa.is_program(program) }
  claim @kinds.size == @cores.size and @translations.size == @programs.size
  claim every core, kind in @kinds { @cores.get(kind) == @cores[core] }
  claim every program, by_kind in @translations {
    every kind, translation in by_kind {
      @cores.get(kind) == translation.core() and translation.program == @programs[program]
    }
  }

pub fn Catalog.new(cores: [Core], programs: [List<Instruction>]) -> Catalog {
  proved require every program in programs { isa.is_program(program) }
  claim result.cores == cores and result.programs == programs

  Catalog {
    cores,
    programs,
    kinds: cores.map(core => cores.find(core) else panic("it's one of them")),
    translations: List.filled(programs.size, Map()),
  }
}

pub fn Catalog.kind_of(self, core: Size) -> Size { @kinds[core] }

pub fn Catalog.translation_for(edit self, program: Size, core: Size) -> Frozen<Translation> {
  claim result.core() == @cores[core] and result.program == @programs[program]

  @translations[program].get_or_insert_by(
    @kinds[core],
    () => Frozen.of(Translation(@programs[program], @cores[core])),
  )
}

// Frees the translations of a program whose last job has ended.
pub fn Catalog.forget(edit self, program: Size) { @translations[program].clear() }

// If the program has run, this is true until its last job ends.
pub fn Catalog.keeps(self, program: Size) -> Bool { not @translations[program].is_empty() }

// Of the kinds of core on which any work of the program's takes just as long as on this one,
// returns the first to have had it translated.
pub fn Catalog.first_kind_timed_like(self, program: Size, core: Size) -> Size {
  (by_kind, kind) = (@translations[program], @kinds[core])
  for earlier, translation in by_kind {
    if earlier == kind or translation.is_timed_like(by_kind[kind], @programs[program]) {
      return earlier
    }
  }

  panic("the program has been translated for this core")
}
