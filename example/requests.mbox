From ann@acme.example Mon Jan  4 09:00:00 2027
From: Ann Lee <ann@acme.example>
Date: Mon, 4 Jan 2027 09:00:00 +0000
Subject: New van

Hi Sam,

Please add our Ford Transit AB12 CDE to policy MOT-1001 from 1 February.

Thanks,
Ann

From priya@home.example Tue Jan  5 18:20:00 2027
From: Priya Shah <priya@home.example>
Date: Tue, 5 Jan 2027 18:20:00 +0000
Subject: HOM 2002

We have moved to 12 High St, Leeds LS1 4AB. Could you update our address?

From ann@acme.example Wed Jan  6 10:00:00 2027
From: Ann Lee <ann@acme.example>
Date: Wed, 6 Jan 2027 10:00:00 +0000
Subject: Re: New van

Any news?

On Mon, 4 Jan 2027 at 09:00, Ann Lee <ann@acme.example> wrote:
> Please add our Ford Transit AB12 CDE to policy
> MOT-1001 from 1 February.

From ann@acme.example Fri Jan  8 08:30:00 2027
From: Ann Lee <ann@acme.example>
Date: Fri, 8 Jan 2027 08:30:00 +0000
Subject: Van

Can you add AB12CDE to MOT-1001 from 8 February?

From jo@bolt.example Mon Jan 11 14:00:00 2027
From: Jo Roe <jo@bolt.example>
Date: Mon, 11 Jan 2027 14:00:00 +0000
Subject: Fwd: Limit

See below.

---------- Forwarded message ---------
From: Al Bolt <al@bolt.example>
Date: Mon, 11 Jan 2027 at 11:00
Subject: Limit

Please raise the limit on LIA-3003 to £5m.

From kim@cafe.example Tue Jan 12 12:00:00 2027
From: Kim Wu <kim@cafe.example>
Date: Tue, 12 Jan 2027 12:00:00 +0000
Subject: Driver

Please add Lee Wu as a driver on MOT-1010.
