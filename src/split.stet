// How one timesheet entry's approved minutes are divided, and what a correction does to that.
import json { Json }
import sql { Row }

// An entry is for one day.
pub type Minutes = Int where 0 <= it <= 24 * 60

pub data Split is Json, Row {
  covered: Minutes = 0,      // by a retainer
  charged: Minutes = 0,      // at the line's rate
  held: Minutes = 0,         // for a later billing run to decide
  written_off: Minutes = 0,  // never to be billed
} where covered + charged + held + written_off <= 24 * 60

pub fn Split.total(self) -> Minutes { @covered + @charged + @held + @written_off }

// Returns the split once the entry's approved time has become `approved`. New minutes are held.
// Minutes that are taken away were the entry's last, so they come from the parts that billing fills
// last.
pub fn Split.corrected_to(self, approved: Minutes) -> Split {
  claim result.covered + result.charged + result.held + result.written_off == approved

  // Only a billing run covers, charges or writes off.
  claim result.covered <= @covered and result.charged <= @charged
  claim result.written_off <= @written_off

  // A part only shrinks once those that are filled after it are empty.
  claim if result.written_off < @written_off { result.held == 0 }
  claim if result.charged < @charged { result.held + result.written_off == 0 }
  claim if result.covered < @covered { result.held + result.written_off + result.charged == 0 }

  covered = min(@covered, approved)
  charged = min(@charged, approved - covered)
  written_off = min(@written_off, approved - covered - charged)
  Split { covered, charged, written_off, held: approved - covered - charged - written_off }
}
