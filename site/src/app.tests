import test_tabs { css, open_tab }

test "the page lists every form" with test_tabs { expect open_tab("/").count(css("li")) == 8 }
