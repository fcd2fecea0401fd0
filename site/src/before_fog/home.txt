gu2Ch6tZQAGE3zCgcdNxX-FESG9tZcB8WwhZKwECAgICAgICAgICAgICAgICAgICAgICAgICAgIAAAAAAAAAAAAAAAAAAgICAgICAgICAAAAAAAAAAAAAAAAAAAAAAABAgICAggHAAAAAAAEAAAAAAAAAAAAAAICAgICAAgAAAAAAAAAAAAAAAAAAAAAAAICAgAAAAAAAAAAAAAAAAAAAAADAwAAAgICAAAAAAAABAAAAAABAAAAAAMDAwAAAgIAAAAAAAAAAAAAAAAAAAAAAwMAAAICAgIABgAAAAAAAAAAAAAAAAAAAAAAAgICAgYFAAAAAAAEAAAAAAAAAAAAAAICAgICAgAAAAAAAAAAAAAAAAAAAAAAAgICAgICAgAAAAAAAAAAAAAAAAACAgICAgICAgICAgICAgICAgICAgICAgICAgICAhsnWZNq