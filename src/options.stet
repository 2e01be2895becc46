// The command line. The comments on Options and its fields are the text of --help.
import cli
import ./entries { Back, LineNumber }
import ./request { Request }

// This isn't a LineNumber because that's a Size, whose own lower limit would show too. The help and
// the message for --broke-at would then say "at least 0" as well as "at least 1".
type BrokenLine = Int where it >= 1

type Height = Decimal(6) where -1_000_000_000 < it < 1_000_000_000
type Speed = Decimal(6) where 0 < it < 1_000_000_000
type Distance = Decimal(6) where 0 < it < 1_000_000_000

// Writes a program that picks up a router job from where its bit broke.
pub data Options {
  job: cli.File,          // the cutting program
  reached: LineNumber,    // the line of the file that the machine had reached, counting from 1
  broke_at: BrokenLine?,  // if the bit broke before LINE, give that line here and not as LINE
  out: cli.File?,         // save the new program here instead of printing it
  list: Bool,             // list the recent entry points instead of writing a program
  back: Back = 0,         // restart this many entry points before the latest
  in_cut: Bool,           // pick up inside a cut, and count cuts in place of entry points
  past_pause: Bool,       // allow going back past an M0, once the work is as it was before it
  clearance: Height?,     // the Z to travel at (default and lowest: the highest the job has been)
  plunge: Speed?,         // come down no faster than this many millimetres a minute
  approach: Distance?,    // first come down quickly, to this far above the entry and the wood
  surface: Height = 0,    // the Z of the top of the wood
}
  where not list or out is none, "--list prints, so it can't go with --out",
    not in_cut or list or plunge is not none, "--in-cut needs --plunge, unless --list is given",
    (broke_at else reached) <= reached, "--broke-at can't be after LINE"

pub Options is cli.Cli {
  job as "JOB",
  reached as "LINE",
  broke_at as "--broke-at N",
  out as "-o --out FILE",
  clearance as "--clearance MM",
  plunge as "--plunge FEED",
  approach as "--approach MM",
  surface as "--surface MM"
}

pub fn Options.request(self) -> Request {
  // Every other claim begins from the request, so this ties each of its parts to an option.
  claim result.reached == @reached and result.broke_at == (@broke_at else @reached)
  claim (result.back, result.in_cut, result.may_pass_pause) == (@back, @in_cut, @past_pause)
  claim result.surface == @surface.units and result.clearance == @clearance?.units
  claim result.plunge_feed == @plunge?.units and result.approach == @approach?.units

  Request {
    reached: @reached,
    broke_at: @broke_at else @reached,
    surface: @surface.units,
    in_cut: @in_cut,
    back: @back,
    may_pass_pause: @past_pause,
    clearance: if @clearance is some(height) { height.units } else { none },
    plunge_feed: if @plunge is some(speed) { speed.units } else { none },
    approach: if @approach is some(distance) { distance.units } else { none },
  }
}
