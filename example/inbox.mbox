From no-reply@cloudbox.example Mon Jan  4 09:00:00 2027
From: Cloudbox <no-reply@cloudbox.example>
Subject: Your invoice for December

A sample.

From no-reply@garden.example Mon Jan  4 09:01:00 2027
From: Garden Weekly <no-reply@garden.example>
Subject: Ten bulbs to plant now

A sample.

From dana@office.example Mon Jan  4 09:02:00 2027
From: Dana Reyes <dana@office.example>
Subject: Budget due today

A sample.

From no-reply@power.example Mon Jan  4 09:03:00 2027
From: City Power <no-reply@power.example>
Subject: Invoice 20417

A sample.

From sam@office.example Mon Jan  4 09:04:00 2027
From: Sam Okafor <sam@office.example>
Subject: Lunch on Friday?

A sample.

From win@lucky.example Mon Jan  4 09:05:00 2027
From: Prize Desk <win@lucky.example>
Subject: You have won a cruise

A sample.

From mum@home.example Mon Jan  4 09:06:00 2027
From: Mum <mum@home.example>
Subject: Photos from Sunday

A sample.

From no-reply@books.example Mon Jan  4 09:07:00 2027
From: Book Club <no-reply@books.example>
Subject: January's picks

A sample.
