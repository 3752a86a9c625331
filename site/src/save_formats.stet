// The shapes that are saved as JSON. Run `stet accept` after changing one.
import json { Json }

// This maps a month's name to an encoded sheet.
pub data Sheets { by_month: Map<Text, Text> = Map() }
Sheets is Json

// This maps a month's name to its kept messages, encoded.
pub data Albums { by_month: Map<Text, List<Text>> = Map() }
Albums is Json
