From closings@acme-title.example Mon Jan  4 15:12:40 2027
Received: from smtp.acme-title.example (smtp.acme-title.example [192.0.2.10])
	by mail.county.example (Postfix) with ESMTPS id 4F1
	for <deeds@county.example>; Mon, 4 Jan 2027 10:12:40 -0500 (EST)
Date: Fri, 1 Jan 2027 08:00:00 -0500
From: Acme Title <closings@acme-title.example>
Subject: Warranty deed, 14 Mill Road

Please record this deed.

Parcel No.: 12-345-678
Grantor: Ann Lee

From jo@parklaw.example Mon Jan  4 14:30:05 2027
Received: from mx.parklaw.example (mx.parklaw.example [192.0.2.20])
	by mail.county.example (Postfix) with ESMTPS id 3C9
	for <deeds@county.example>; Mon, 4 Jan 2027 09:30:05 -0500 (EST)
Date: Mon, 4 Jan 2027 09:29:58 -0500
From: Jo Park <jo@parklaw.example>
Subject: Quitclaim deed
MIME-Version: 1.0
Content-Type: multipart/mixed; boundary=part

--part

The filing sheet is attached.
--part
Content-Type: text/plain
Content-Disposition: attachment; filename=sheet.txt

APN: 12 345 678
Grantor: Ann M. Lee
--part--

From sam@ruiz.example Mon Jan  4 14:47:11 2027
Received: from out.ruiz.example (out.ruiz.example [192.0.2.30])
	by mail.county.example (Postfix) with ESMTPS id 3E2
	for <deeds@county.example>; Mon, 4 Jan 2027 09:47:11 -0500 (EST)
From: Sam Ruiz <sam@ruiz.example>
Subject: Deed for recording
Content-Type: text/html

<p>Parcel: <b>40-118-002</b></p><p>Grantor: Sam Ruiz</p>

From kim@cho.example Mon Jan  4 13:00:00 2027
Date: Mon, 4 Jan 2027 08:00:00 -0500
From: Kim Cho <kim@cho.example>
Subject: Deed

Parcel: 40-118-002
Grantor: Sam Ruiz
