// What the sample shows and downloads on March 20, to the byte. These are digests, so that a change
// that's meant to alter nothing can be held to that. If a change is meant, put in the new one.
import codec
import sha256
import test_tabs { BrowserTab }
import ./office { back_up, open_with }
import ./shelf

with test_tabs

fn open_sample(address: Str) -> BrowserTab {
  tab = open_with(Register(), "/nowhere")
  tab.store_file(shelf.key, none)
  tab.visit(address)
  tab
}

fn digest(text: Str) -> Text { codec.hex(sha256.sha256(text.bytes)[..6]) }

const screens: List<(Text, Text)> = [
  ("/", "d37cbd317d7b"),
  ("/checks", "3b98ec7fcfc5"),
  ("/pay", "0cdfd780f45a"),
  ("/pay?show=all", "2355d8ce2b29"),
  ("/pay/1", "aa3db8b2ea0f"),
  ("/pay/1?show=all", "a9169665d61a"),
  ("/bundles", "e4bc67fe7e56"),
  ("/bundles/1014", "5772c80dd0b8"),
  ("/print?bundles=1014", "547abadeb84c"),
  ("/styles", "3bf5631b1cdb"),
  ("/styles/1", "5148b10a2c94"),
  ("/workers", "e3f29a2f8b1c"),
]

test "each of the sample's screens has the text that it had" {
  (address, expected) = each(screens)
  expect digest(open_sample(address).screen()) == expected
}

test "the sample's draft and its backup are downloaded as they were" {
  tab = open_sample("/pay")
  tab.click("Download CSV")
  expect digest(tab.downloads()[0].text()) == "04cb37b5942d"
  expect digest(back_up(tab)) == "6d1036030230"
}
