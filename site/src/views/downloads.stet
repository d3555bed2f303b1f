// Hands the accountant a file to keep. The screens leave `import browser` to this module, since
// `stet test` refuses to run a screen's tests alone, with `other-route`, if that screen has it.
import browser

pub fn download_text(file_name: Str, text: Str) { Files.download(File([text], file_name)) }
