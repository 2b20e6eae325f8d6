import browser

// Excel needs the byte order mark to know that a file is UTF-8.
pub fn download_csv(text: Str, name: Str) { Files.download(File(["\u{feff}{text}"], name)) }
