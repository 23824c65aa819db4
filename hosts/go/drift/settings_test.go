package drift

import (
	"fmt"
	"math"
	"reflect"
	"strings"
	"testing"
)

// The values that a setting may have, and how an error has to put that.
type allowed struct {
	least, most float64
	words       string
}

func allowedInTown(t *testing.T, setting string, routing Routing) allowed {
	isSurplus := routing == FloatSurplusHome || routing == FloatSurplusToEmptiest
	if setting == "FillPercent" && isSurplus {
		return allowed{1, math.Inf(1), "at least 1 with a surplus routing"}
	}
	switch setting {
	case "ShelfSpace", "VanCrates", "LoanDays", "HoldDays", "CrateSize":
		return allowed{1, math.Inf(1), "at least 1"}
	case "TripDays", "FillPercent":
		return allowed{0, math.Inf(1), "at least 0"}
	case "OtherBranchChance", "VisitChance", "ReserveChance", "CollectChance", "TripChance":
		return allowed{0, 1, "from 0 to 1"}
	case "Branch", "OtherBranch":
		return allowed{0, 2, "from 0 to 2"}
	case "ClosedDays", "NoVanDays":
		return allowed{0, 6, "from 0 to 6"}
	case "Routing":
		return allowed{0, 3, "ReturnHome, Float, FloatSurplusHome or FloatSurplusToEmptiest"}
	}
	t.Fatalf("this test doesn't know what's allowed for %s", setting)
	return allowed{}
}

// Sets a field to each value that's at or just past some limit, and then puts it back. A list gets
// each value as its last item.
func tryValues(field reflect.Value, try func(value float64)) {
	if field.Kind() == reflect.Slice {
		defer field.Set(reflect.ValueOf(field.Interface()))
		field.Set(reflect.MakeSlice(field.Type(), 2, 2))
		tryValues(field.Index(1), try)
		return
	}

	values := []any{0, 1, 2, 3, 4, 6, 7, 255}
	if !field.CanUint() {
		values = append(values, -1, math.MinInt, math.MaxInt)
	}
	if field.CanFloat() {
		values = append(values, 0.5, math.Copysign(0, -1), math.Nextafter(0, -1), math.Nextafter(1, 2))
		values = append(values, math.NaN(), math.Inf(1), math.Inf(-1))
	}

	defer field.Set(reflect.ValueOf(field.Interface()))
	for _, value := range values {
		field.Set(reflect.ValueOf(value).Convert(field.Type()))
		try(field.Convert(reflect.TypeFor[float64]()).Float())
	}
}

// The settings are found by reflection, so that a new one can't be left out.
func TestEverySettingIsRefusedByNameJustWhenItIsOutOfRange(t *testing.T) {
	city, policy := town(), floating
	owners := map[string]any{"policy": &policy}
	for id := range 3 {
		owners[fmt.Sprint("branch ", id)] = &city.Branches[id]
		owners[fmt.Sprint("borrower ", id)] = &city.Borrowers[id]
	}

	check := func(owner, setting string, value float64) {
		want := allowedInTown(t, setting, policy.Routing)
		library, err := New(city, policy, 1)
		if (err == nil) != (want.least <= value && value <= want.most) {
			t.Errorf("%s with a %s of %v got %v", owner, setting, value, err)
		}
		if err == nil {
			library.Close()
		} else if text := err.Error(); !strings.HasPrefix(text, "drift: "+owner) ||
			!strings.HasSuffix(text, ": "+setting+" must be "+want.words) || strings.Contains(text, ".stet") {
			t.Errorf("%s with a %s of %v got %q", owner, setting, value, text)
		}
	}

	for policy.Routing = range FloatSurplusToEmptiest + 1 {
		for owner, pointer := range owners {
			settings := reflect.ValueOf(pointer).Elem()
			for at := range settings.NumField() {
				tryValues(settings.Field(at), func(value float64) { check(owner, settings.Type().Field(at).Name, value) })
			}
		}
	}
}
