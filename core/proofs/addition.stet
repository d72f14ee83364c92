// Why an addition keeps the installed corrections, and leaves installed code where it was.

part of addition

// Making the merged corrections at once is the same as making the installed and then the added.
proof fn merging_loses_nothing(
  rom: Firmware,
  added: [Correction],
  installed: [Correction],
  merged: [Correction],
) {
  require are_valid(installed, rom.words.size), are_valid(added, rom.words.size)
  require are_valid(merged, rom.words.size), is_merged(added, installed, merged)
  require every one in merged {
    is_in_place(one, rom.corrected(installed).corrected(added).words)
  }

  claim rom.corrected(merged) == rom.corrected(installed).corrected(added)
}

// An insertion's own words only depend on where its code starts.
proof fn own_words_stay(installed: Plan, added: [Insertion], image: Layout) {
  require image.holds(added + installed.insertions, installed.firmware.words.size)
  require start_as_installed(image.detours, installed.detours)
  claim has_own_words(installed.insertions, installed.detours, image.words)

  prove every earlier in installed.detours {
    any detour in image.detours {
      detour.position == added.size + earlier.position
        and detour.address == earlier.address
        and detour.added_at == earlier.added_at
    }
  }
}

// Code that's packed in the same order, with the same lengths, has the same starts. This says so of
// the installed code that starts below `limit`.
proof fn installed_code_stays(old_size: Int, installed: [Detour], detours: [Detour], limit: Int) {
  require are_by_address(installed), are_packed(installed, old_size)
  require are_by_address(detours),
    are_packed(detours, old_size),
    is_code_in_order(detours, installed)
  require every earlier in installed {
    any detour in detours { detour.address == earlier.address }
  }

  require every earlier in installed {
    every detour in detours {
      if detour.address == earlier.address
          and any other in installed { other.added_at > earlier.added_at } {
        code_size(detour) == code_size(earlier)
      }
    }
  }

  decreases max(limit, 0)
  claim every earlier in installed {
    every detour in detours {
      if detour.address == earlier.address and earlier.added_at < limit {
        detour.added_at == earlier.added_at
      }
    }
  }

  if limit > 0 {
    installed_code_stays(old_size, installed, detours, limit - 1)
  }

  prove every earlier in installed {
    every detour in detours {
      if detour.address == earlier.address and earlier.added_at < limit {
        detour.added_at >= earlier.added_at
      }
    }
  }

  prove every earlier in installed {
    every detour in detours {
      every previous in detours {
        if detour.address == earlier.address
            and earlier.added_at < limit
            and previous.added_end == detour.added_at {
          previous.added_end <= earlier.added_at
        }
      }
    }
  }
}
