// The report's words for the pixels that run, as neighbors, but aren't drawn.
import ./settings { Settings }

pub fn place(settings: Settings) -> Str {
  if settings.crop is none { "outside the picture" } else { "outside the crop" }
}
