// No. 1 of each size, as it was first published, for the tests of the setter and of the page.
import ./levels { Level }

// These are written as sketches.tests writes a painting and a table.
pub data KnownBox { answer: Text, rows: List<Text> }

pub fn first_box(level: Level) -> KnownBox {
  match level {
    :tissues => KnownBox {
      answer: "sEeM / Seem / sTtm / Cctm",
      rows: [
        "- 0 ? ? 0 1 4 ? 0",
        "0 - 1 2 1 1 0 ? 3",
        "? 1 - 2 2 0 ? ? 0",
        "? 2 2 - 0 2 0 ? 0",
        "0 1 2 0 - 0 0 2 ?",
      ],
    }
    :shoebox => KnownBox {
      answer: "Smeee / smeec / sMeEc / smTCc / smttt",
      rows: [
        "- 5 2 3 ? ? 0 ? ?",
        "5 - 0 0 0 1 ? ? 5",
        "2 0 - 1 ? 0 ? 3 ?",
        "3 0 1 - 4 3 1 ? 0",
        "? 0 ? 4 - ? 3 0 0",
      ],
    }
    :parcel => KnownBox {
      answer: "Cccccc / mmMstt / mSssTt / msssst / mEeeee",
      rows: [
        "- 5 0 1 3 ? ? 1 ?",
        "5 - 4 4 ? ? ? 0 ?",
        "0 4 - 1 ? 0 3 0 ?",
        "1 4 1 - ? ? ? ? ?",
        "3 ? ? ? - ? 1 0 ?",
      ],
    }
    :crate => KnownBox {
      answer: "smmmme / SsmmEe / csMmme / csssse / ctttTt / cCtttt",
      rows: [
        "- 7 0 5 0 4 ? ? ?",
        "7 - 4 1 3 ? 0 0 ?",
        "0 4 - 1 ? ? ? ? ?",
        "5 1 1 - ? ? 4 ? ?",
        "0 3 ? ? - ? 0 2 4",
      ],
    }
  }
}
