// The threads of one chart, each with a symbol of its own.
import bytes { Bytes }
import ./shades { Rgb }
import ./symbols { Symbol }

// What a shop sells. The code, such as "DMC 310", is what tells two flosses apart.
pub data Floss { code: Text, name: Text, color: Rgb }

pub data Thread { floss: Floss, symbol: Symbol }

pub table Refusal | message: Str {
  out_of_symbols  | "Every symbol is taken. Remove a thread first."
  already_there   | "That thread is already in the chart."
}

pub type Palette { pub readonly threads: List<Thread> = [] }
  // No two threads share a symbol.
  // allow(slow-guard): there are only 72 symbols, so a longer list soon fails this.
  claim every i in 0..@threads.size {
    every j in 0..i { @threads[i].symbol != @threads[j].symbol }
  }
  // No floss is listed twice, which would split its stitches between two symbols.
  // allow(slow-guard): the claim above keeps the list short.
  claim every i in 0..@threads.size {
    every j in 0..i { @threads[i].floss.code != @threads[j].floss.code }
  }

pub Palette is Bytes

pub fn Palette.new() -> Palette { Palette {} }

pub fn Palette.has(self, symbol: Symbol) -> Bool { @threads.any(thread => thread.symbol == symbol) }

pub fn Palette.position(self, symbol: Symbol) -> Size {
  @threads.find_where(thread => thread.symbol == symbol) else panic("no thread has that symbol")
}

pub fn Palette.floss(self, symbol: Symbol) -> read Floss { @threads[@position(symbol)].floss }

// Adds a thread with the first symbol that's free. The other threads keep theirs.
pub fn Palette.add(edit self, floss: Floss) -> Symbol {
  claim if succeeds {
    @threads == old @threads + [Thread { floss, symbol: result }]
  }

  claim if fails { @threads == old @threads }

  // It's refused only for a floss that's there already, or when every symbol is taken.
  claim if fails {
    @threads.any(thread => thread.floss.code == floss.code)
      or every symbol: Symbol { @threads.any(thread => thread.symbol == symbol) }
  }

  if @threads.any(thread => thread.floss.code == floss.code) { fail Refusal.already_there }
  for index in 0..symbols.count {
    symbol = Symbol(index)
    if not @has(symbol) {
      @threads.push(Thread { floss, symbol })
      return symbol
    }
  }

  fail Refusal.out_of_symbols
}

// Swaps a thread's floss for another. Its symbol, and so its stitches, stay.
pub fn Palette.replace(edit self, symbol: Symbol, floss: Floss) {
  claim fails
    == (old @threads).any(thread => thread.symbol != symbol and thread.floss.code == floss.code)
  claim if fails { @threads == old @threads }
  claim if succeeds {
    @threads == (old @threads).map(thread => if thread.symbol == symbol {
      Thread { floss, symbol }
    } else {
      thread
    })
  }

  if @threads.any(thread => thread.symbol != symbol and thread.floss.code == floss.code) {
    fail Refusal.already_there
  }

  @threads[@position(symbol)].floss = floss
}

pub fn Palette.remove(edit self, symbol: Symbol) {
  // The other threads keep their symbols.
  claim every thread: Thread {
    @threads.has(thread) == ((old @threads).has(thread) and thread.symbol != symbol)
  }

  _ = @threads.remove(@position(symbol))
}
