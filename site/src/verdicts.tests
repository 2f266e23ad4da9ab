expect judge(111, 10) == :too_much and judge(111, 11) == :maybe_too_much
expect judge(89, 10) == :too_little and judge(89, 11) == :maybe_too_little
expect judge(300, none) == :maybe_too_much and judge(110, none) == :maybe_about_right
expect judge(90, 20) == :about_right and judge(90, 21) == :maybe_about_right
