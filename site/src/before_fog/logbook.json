{"fewest_turns":{"gu2Ch6tZPQGE3zCgcdNxX-FBLcB8WwhZKwECAgICAgICAgICAgICAgICAgICAgICAgICAgIAAAAAAAAAAAAAAAAAAgICAgICAgICAAAAAAAAAAAAAAAAAAAAAAACAgICAggHAAAAAAAEAAAAAAAAAAAAAAICAgICAAgAAAAAAAAAAAAAAAAAAAAAAAICAgAAAAAAAAAAAAAAAAAAAAADAwAAAgICAAAAAAAABAAAAAABAAAAAAMDAwAAAgIAAAAAAAAAAAAAAAAAAAAAAwMAAAICAgIABgAAAAAAAAAAAAAAAAAAAAAAAgICAgYFAAAAAAAEAAAAAAAAAAAAAAICAgICAgAAAAAAAAAAAAAAAAAAAAAAAgICAgICAgAAAAAAAAAAAAAAAAACAgICAgICAgICAgICAgICAgICAgICAgICAgICAhsqP2nf":7,"nursery":7,"gu2Ch6tZPQGE3zCgcdNxX-FBLcB8WwhZKwECAgICAgICAgICAgICAgICAgICAgICAgICAgIAAAAAAAAAAAAAAAAAAgICAgICAgICAAAAAAAAAAAAAAAAAAAAAAABAgICAggHAAAAAAAEAAAAAAAAAAAAAAICAgICAAgAAAAAAAAAAAAAAAAAAAAAAAICAgAAAAAAAAAAAAAAAAAAAAADAwAAAgICAAAAAAAABAAAAAABAAAAAAMDAwAAAgIAAAAAAAAAAAAAAAAAAAAAAwMAAAICAgIABgAAAAAAAAAAAAAAAAAAAAAAAgICAgYFAAAAAAAEAAAAAAAAAAAAAAICAgICAgAAAAAAAAAAAAAAAAAAAAAAAgICAgICAgAAAAAAAAAAAAAAAAACAgICAgICAgICAgICAgICAgICAgICAgICAgICAhuk354M":7}}