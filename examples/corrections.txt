Message: 3
Received: 2027-01-04 14:47:11
Parcel: 40-118-002
Parcel: 12-345-678
Grantor: Sam Ruiz

Message: 1
Received: 2027-01-04 15:12:40
Set aside: duplicate of message 2
